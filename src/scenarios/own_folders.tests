// Folders that the scheduler keeps among the generations, under names that are only numbers.
import server/scenarios { CommandResult, power_loss, read_file, run_command, write_file }
import ../main { with_drops, write_drop }
import ./helpers/disk { copy_drop, exists, names_in, tree_in }
import ./helpers/mishaps { Step, own_names }
import ./helpers/stores { publish_each }

test "a backup that's named by its date is neither counted nor removed" with scenarios {
  with_drops(() => {
    publish_each(["a"])
    write_drop("store/generations/20270106")
    before = tree_in("store/generations/20270106")
    published = run_command("publish store b --approved ok")
    expect run_command("cleanup store") == CommandResult {}
    expect tree_in("store/generations/20270106") == before
    expect published.stdout == "published 000002-after-000001: 2 sailings, 1 boat\n"
    expect run_command("status store").stdout == "000001 spare\n000002-after-000001 live\n"
  })
}

// Runs a command on the store and on its twin, which has no folders of the scheduler's. Before it,
// the scheduler takes each of those names that's free.
fn expect_like_twin(arguments: Str, edit own: List<Text>) {
  for name in own_names {
    if names_in("store/generations").has(name) { continue }
    copy_drop("e", "store/generations/{name}")
    own.push(name)
  }

  for command in [arguments, "status STORE"] {
    expect run_command(command.replace("STORE", "store"))
      == run_command(command.replace("STORE", "twin"))
  }

  expect tree_in("store/current") == tree_in("twin/current")
  for name in own { expect tree_in("store/generations/{name}") == tree_in("e") }
}

test "numbered folders of the scheduler's make no difference to any command" (steps: List<Step>)
    with scenarios {
  set_time_limit(120s)
  with_drops(() => {
    for top in ["store", "twin"] { expect run_command("publish {top} a").exit_code == 0 }

    // After the drawn steps, these free the first numbers, and then try to go back to them.
    ending: List<Step> = [
      :publish,
      :publish,
      :publish_b,
      :publish,
      :cleanup,
      :rollback,
      :rollback,
      :rollback,
      :cleanup,
    ]
    var own = List<Text>()
    for step in steps.first_items(6) + ending { expect_like_twin(step.arguments, edit own) }
  })
}

test "a folder that takes a generation's name after an interrupted cleanup is kept" with scenarios {
  with_drops(() => {
    publish_each(["a", "b", "c", "d"])
    _ = simulate(() => run_command("cleanup store"))
    power_loss()
    is_free = not names_in("store/generations").has("000001")
    if is_free { write_file("store/generations/000001/fleet.csv", "mine") }
    for _ in 0..2 { expect run_command("cleanup store").exit_code == 0 }
    expect read_file("store/generations/000001/fleet.csv") == if is_free { "mine" } else { none }
  })
}

test "a first publish passes over a name that's taken, even after one was interrupted"
    with scenarios {
  with_drops(() => {
    _ = simulate(() => run_command("publish store a"))
    power_loss()
    is_free = not exists("store/generations/000001")
    if is_free { write_file("store/generations/000001/fleet.csv", "mine") }
    expect run_command("publish store b --approved ok").stdout.starts_with("published 000002")
    publish_each(["c", "d"])
    for _ in 0..2 { expect run_command("cleanup store").exit_code == 0 }
    expect read_file("store/generations/000001/fleet.csv") == if is_free { "mine" } else { none }
  })
}
