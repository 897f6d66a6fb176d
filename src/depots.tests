import test_tabs
import server/scenarios
import ./main { play }
import ./people { invited }

test "a new market has no depots" with scenarios, test_tabs {
  play(() => {
    (ann, _) = invited("ann", :farmer)
    expect ann.open_tab("/depots").is_visible("There are no depots yet.")
  })
}
