// Where a store may be, and which folders may be published in one.
import io
import server/scenarios {
  CommandResult, main_host, read_file, remove_file, run_command, write_file,
}
import ../generations
import ../main { with_drops }
import ./helpers/answers { refusal, rejection }
import ./helpers/disk { delete, make_link, move, names_in, tree_in }
import ./helpers/stores { publish_each }

const nested = "the store can't be inside a published timetable"

test "the live timetable isn't taken for a store" with scenarios {
  with_drops(() => {
    publish_each(["a"])
    expect run_command("publish store/current b") == refusal(nested)
    expect tree_in("store/current") == tree_in("a")
  })
}

test "a store that's deep in the live timetable leaves no folder there" with scenarios {
  with_drops(() => {
    publish_each(["a"])
    expect run_command("publish store/current/x/y a") == refusal(nested)
    expect tree_in("store/current") == tree_in("a")
  })
}

test "no command changes a generation, whichever part of it is given as the store" with scenarios {
  with_drops(() => {
    publish_each(["a", "b"])
    make_link("store/current", "signs")
    before = tree_in("store")

    generation = each("store/current", "signs", "store/generations/000001")
    top = generation + each("", "/", "/sailings", "/sailings/..", "/new", "/sailings/new")
    command = each(
      "publish {top} c --approve-all",
      "publish {top} bad --approve-all",
      "rollback {top}",
      "cleanup {top}",
    )
    expect run_command(command).exit_code != 0
    expect tree_in("store") == before
  })
}

test "a store's path may be like a generation's" with scenarios {
  with_drops(() => {
    publish_each(["a"])
    top: Path =
      each("generations", "000001", "generations/ferries/000001", "store/current/../../trial")
    expect run_command("publish {top} b").exit_code == 0
    expect tree_in("{top}/current") == tree_in("b")
  })
}

test "a store can't be inside the folder, even as clutter" with scenarios {
  with_drops(() => {
    before = tree_in("a")
    expect run_command("publish a/.store a")
      == refusal("the store can't be inside the folder that's published")
    expect tree_in("a") == before
  })
}

test "a publish with its two folders swapped leaves nothing in the timetable" with scenarios {
  with_drops(() => {
    publish_each(["a"])
    expect run_command("publish a store")
      == rejection("current is neither a plain file nor a folder")
    expect names_in("a") == ["fleet.csv", "sailings"]
  })
}

test "a publish that fails leaves nothing new in a timetable, wherever in it the store would be"
    with scenarios {
  with_drops(() => {
    publish_each(["a", "b"])
    make_link("store/current", "signs")
    make_link("a/sailings", "routes")

    before = tree_in(".")
    published = ["store/current", "signs", "store/generations/000001", "store/generations/000009"]
    timetable = each(published[..] + ["a", "routes", "/here/a"])
    below = each("", "/", "/sailings", "/x", "/x/y/z", "//x/./y/", "/x/.", "/x/y/../z")
    drop = each("store", "bad", "nowhere", if published.has(timetable) { "c" } else { "a" })
    expect run_command("publish {timetable}{below} {drop}").exit_code != 0
    expect tree_in(".") == before
  })
}

test "a timetable that has a file called current gains nothing by being given as the store"
    with scenarios {
  with_drops(() => {
    write_file("a/current", "It runs north on the flood.")
    before = tree_in("a")
    expect run_command("publish a b") == refusal("a/current isn't a link to a generation")
    expect tree_in("a") == before
  })
}

test "publish replaces no link or file but its own, and doesn't copy itself" with scenarios {
  with_drops(() => {
    write_file("other/current", "mine")
    expect run_command("publish other a") == CommandResult {
      exit_code: 1,
      stderr: "ferry: other/current isn't a link to a generation\n",
    }

    expect read_file("other/current") == "mine"
    expect run_command("publish a/store a").stderr
      == "ferry: the store can't be inside the folder that's published\n"
  })
}

test "no command acts on a link that leads anywhere but to a generation" with scenarios {
  with_drops(() => {
    publish_each(["a", "b", "c", "d"])
    delete("store/current")
    target: Path = each("../a", "generations/.incoming", "generations/000001/sailings")
    make_link(target, "store/current")

    before = names_in("store/generations")
    refused = refusal("store/current isn't a link to a generation")
    for command in ["publish store e", "rollback store", "cleanup store"] {
      expect run_command(command) == refused
    }

    expect run_command("read store sign") == CommandResult { ..refused, exit_code: 125 }
    expect names_in("store/generations") == before
  })
}

const unfinished = "that folder is ferry's own, and may have only part of a timetable"

test "what a killed cleanup or publish has left can't be published" with scenarios {
  with_drops(() => {
    publish_each(["a"])

    // The timetable is still sound without this file.
    left: Path = "store/generations/{each(".old-000007", ".incoming")}"
    remove_file("b/sailings/back.csv")
    move("b", left)
    before = tree_in("store")

    expect run_command("publish store {left}") == refusal(unfinished)
    expect tree_in("store") == before
  })
}

test "whatever a killed run leaves in a store, only a whole timetable comes of it" with scenarios {
  with_drops(() => {
    // The timetable passes without the files that are removed first, or copied last.
    for name in ["fares.txt", "tides.txt"] { write_file("a/{name}", "Ask the purser.") }
    publish_each(["a", "a", "a", "a"])
    command = each("cleanup store", "publish store a")
    _ = simulate(() => run_command(command))

    // Or a power cut that comes after a failed sync would be taken for the publish's doing.
    main_host().run_function(() => io.sync_tree("store"))

    top: Path = each("other", "store")
    for name in names_in("store/generations") {
      before = tree_in("store")
      if run_command("publish {top} store/generations/{name} --approve-all").exit_code == 0 {
        expect tree_in("{top}/current") == tree_in("a")
      } else {
        expect generations.parse(name) is none and tree_in("store") == before
      }
    }
  })
}
