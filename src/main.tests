// Runs the real server on a simulated network, disk and clock, and tests how it starts. The other
// scenes are in src/scenes, with a file for each subject.
import server/rules
import server/scenarios { kill, start }
import ./scenes/helpers/calls { accepting, sign_as_officer }
import ./scenes/helpers/office { hire_cast }
import ./scenes/helpers/samples { by_year, by_year_of, juniors }

const admin_settings = ["ADMIN_NAME=root", "ADMIN_PASSWORD=root password"]

pub fn with_server(scene: fn()) { scenarios.run(main, settings: admin_settings, scene) }

// Starts the server on data like that of a version which didn't save groups.
fn main_without_groups() -> u8 {
  remove_groups() catch e { panic("{e}") }
  main()
}

fn remove_groups() {
  with saved_state.Store = database.open() {
    database.change(rules.no_caller(), (state, _) => {
      for id in state.groups.all().keys() { state.groups.remove(id) }
    })
  }
}

test "tables that were saved without their groups are compared too" with scenarios {
  scenarios.run(main_without_groups, settings: admin_settings, () => {
    cast = hire_cast()
    earlier = cast.draft(by_year()).release().table
    table = cast.draft(by_year_of(juniors)).sign().table
    kill()
    start([])
    expect sign_as_officer(cast.officer, table, accepting([])).text_at("error") == "near_release"
    expect sign_as_officer(cast.officer, table, accepting([earlier])).text_at("status")
      == "released"
  })
}
