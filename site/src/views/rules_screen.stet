// Where a site says what's at its bench, and what each thing calls for.
import browser
import icons { Icon }
import json
import unicode
import uploads
import widgets/dialog
import widgets/toasts
import ../rules/findings { Findings }
import ../rules/site_rules { BadName, Home, Role, SiteRules, Spot, longest_name }
import ../saved
import ../wording
import ./bench { Bench }
import ./thing_dialog { ThingDialog }
import ./warnings { UnreadableRules }

pub view RulesScreen() {
  var editing: Spot? = none

  <title>"Site rules: Glove Touch Observer"</title>
  <main class="flow">
    <header>
      <hgroup>
        <h1>"Site rules"</h1>
        <p>
          "Tap anything to rename it or change its rule. The starting rules are only an example, so check them against your own procedure."
        </p>
      </hgroup>
      <div class="row">
        <button on.click={Files.download(File([json.encode(saved.rules)], "site-rules.json"))}>
          <Icon name={icons.download}/>"Save to a file"
        </button>
        <uploads.FileButton
          accept=".json,application/json"
          multiple={false}
          on.files={for file in value { load(file) }}
        >
          <Icon name={icons.upload}/>"Load a file"
        </uploads.FileButton>
        <button class="ghost" disabled={saved.rules == SiteRules()} on.click={ask_to_reset()}>
          "Start over"
        </button>
      </div>
    </header>
    <UnreadableRules/>
    <div class="rules">
      <div class="stage">
        <Bench
          findings={Findings(saved.rules, [])}
          moment={0}
          shows_absent
          on.pick={@editing = value}
        />
      </div>
      <dl class="roles">
        for role in Role.all { <RoleSummary role={role}/> }
      </dl>
    </div>
    if @editing is some(spot) {
      <ThingDialog key={spot} spot={spot} on.close={@editing = none}/>
    }
  </main>
}

view RoleSummary(role: Role) {
  live spots =
    Spot.all.filter(spot => saved.rules.role(spot) == role and saved.rules.thing(spot).is_present)

  <div data-role={role}>
    <dt>{wording.role_title(role)}</dt>
    <dd class="members">
      if @spots.is_empty() { "Nothing" } else { {wording.thing_names(saved.rules, @spots)} }
    </dd>
    <dd class="muted">{wording.role_meaning(role)}</dd>
    for home in Home.all if role == :product {
      those = @spots.filter(spot => saved.rules.home(spot) == home)
      if those.is_empty() { continue }
      <dd class="muted home">
        "{wording.home_title(home)}: {wording.thing_names(saved.rules, those)}."
      </dd>
    }
  </div>
}

// A file is how one site's rules get onto all of its trainers' tablets.
action load(file: File) {
  queue if running

  text = await Files.read_text(file) else ""
  rules = json.try_decode<SiteRules>(text) else {
    toasts.show("That isn't a file of site rules, so nothing has changed.", kind: :error)
    return
  }

  if rules.first_bad_name() is some(bad_name) {
    toasts.show("{describe_bad_name(rules, bad_name)}, so nothing has changed.", kind: :error)
    return
  }

  if await confirm_replacing("Use the rules in this file?") {
    saved.replace_rules(rules)
    toasts.show("The rules are loaded.", kind: :success)
  }
}

fn describe_bad_name(rules: SiteRules, bad_name: BadName) -> Text {
  match bad_name {
    :invisible => "A thing in that file has no name"
    :too_long(spot) => {
      start = unicode.truncate(rules.thing(spot).name, longest_name)
      "The name “{start}” in that file has over {longest_name} characters"
    }
    :taken(spot) => "Two things in that file are called “{rules.thing(spot).name}”"
    :taken_by_glove(spot) => "The name “{rules.thing(spot).name}” in that file is a glove's"
  }
}

action ask_to_reset() {
  skip if running

  if await confirm_replacing("Go back to the starting rules?") { saved.replace_rules(SiteRules()) }
}

fn confirm_replacing(question: Str) -> Bool {
  detail = "Your present rules will be lost. Reports keep the rules that they were made with."
  await dialog.confirm(question, detail: detail, accept: "Replace the rules", is_destructive: true)
}
