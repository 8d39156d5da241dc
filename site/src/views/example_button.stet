// Offers the example report, on an empty pad and in an empty list of reports.
import router
import ../saved

pub view ExampleButton() {
  <button on.click={router.push("/?screen=reports&report={saved.add_example()}")}>
    "See an example report"
  </button>
}
