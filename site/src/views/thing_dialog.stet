// The form for one thing in the site's rules.
import widgets/dialog
import ../rules/site_rules { Home, Name, Picture, Role, Spot, Thing, longest_name, usual_home }
import ../saved
import ../wording
import ./bench { ThingPicture }
import ./keys

pub view ThingDialog(spot: Spot, on.close) {
  var name: Text = saved.rules.thing(spot).name
  var picture = saved.rules.thing(spot).picture
  var role = saved.rules.thing(spot).role
  var home = saved.rules.home(spot)
  var is_present = saved.rules.thing(spot).is_present
  var problem: Text? = none

  fn save() {
    valid_name = Name.of(@name.trim()) else {
      @problem = "Give it a name."
      return
    }

    // The usual home is left unsaid, so that rules which mean the same are equal.
    is_unusual = @role == :product and @home != usual_home(spot)
    thing = Thing {
      name: valid_name,
      picture: @picture,
      role: @role,
      is_present: @is_present,
      home: if is_unusual { @home } else { none },
    }

    saved.set_thing(spot, thing) catch bad_name {
      @problem = match bad_name {
        :invisible => "Give it a name."
        :too_long(_) => "Keep the name to {longest_name} characters."
        :taken(_) => "Something else is already called that."
        :taken_by_glove(_) => "That's what a glove is called."
      }

      return
    }

    on.close()
  }

  <dialog.Dialog aria-label="Edit {saved.rules.thing(spot).name}" on.close={on.close()}>
    // A key never leaves a dialog for the page's handler.
    <form class="thing-form" on.submit={save()} on.keydown={keys.press(event)}>
      <div class="top">
        <span class="picture"><ThingPicture picture={@picture}/></span>
        <label>
          "Name" <input maxlength={longest_name} value={edit @name} on.input={@problem = none}/>
        </label>
        if not is_built_in(spot) {
          <label>
            "Picture"
            <select value={edit @picture}>
              for choice in Picture.all { <option value={choice.name}>{choice.label}</option> }
            </select>
          </label>
        }
      </div>
      if @problem is some(message) { <p class="danger" role="alert">{message}</p> }
      <fieldset>
        <legend>"Rule"</legend>
        for choice in Role.all {
          <label>
            <input
              type="radio"
              name="role"
              aria-label={wording.role_title(choice)}
              checked={@role == choice}
              on.change={@role = choice}
            />
            <span>{wording.role_title(choice)}<small>{wording.role_meaning(choice)}</small></span>
          </label>
        }
      </fieldset>
      if @role == :product { <HomeChoice home={edit @home}/> }
      <label>
        <input type="checkbox" role="switch" checked={edit @is_present}/>"Show it on the pad"
      </label>
      <footer>
        <button type="button" on.click={on.close()}>"Cancel"</button>
        <button class="primary">"Save"</button>
      </footer>
    </form>
  </dialog.Dialog>
}

view HomeChoice(edit home: Home) {
  <fieldset>
    <legend>"Between units"</legend>
    for choice in Home.all {
      <label>
        <input
          type="radio"
          name="home"
          aria-label={wording.home_title(choice)}
          checked={@home == choice}
          on.change={@home = choice}
        />
        <span>{wording.home_title(choice)}<small>{wording.home_meaning(choice)}</small></span>
      </label>
    }
  </fieldset>
}

// These are part of the scene, and no other picture would fit their places.
fn is_built_in(spot: Spot) -> Bool { spot is :face | :gown | :bench_top }
