import ./rules/findings { Findings }
import ./rules/site_rules { SiteRules }
import ./views/bench { Bench }

view Page() {
  <main style.height="34rem">
    <Bench findings={Findings(SiteRules(), [])} moment={0}/>
  </main>
}
