// What's in a store, whose generations/ is called the shelf:
//
//     current                   a link to the live generation
//     .current.new              a link that's about to replace it
//     generations/NAME/         one whole timetable, which never changes while it has that name
//     generations/.incoming/    one that's being copied and checked
//     generations/.old-NAME/    one that's being deleted, or is waiting for its record
//     generations/.record-NAME  shows that this program made NAME, and with which files
//     generations/.record.new   a record that's being written
//
// A record comes and goes while its folder is set aside as .old-NAME. So no crash parts a
// generation from its record, or leaves one that vouches for whichever folder takes the name next.
// An earlier ferry may take that name for a generation, which `record_to_judge_by` allows for.
part of store

const link = "current"
const new_link = ".current.new"
const shelf: Literal = "generations"
const incoming = "generations/.incoming"
const retired_prefix = ".old-"
const record_prefix = ".record-"
const new_record = "generations/.record.new"

fn folder_of(generation: Generation) -> Text { "{shelf}/{generation.name()}" }

fn aside_of(generation: Generation) -> Text { "{shelf}/{retired_prefix}{generation.name()}" }

fn record_file_of(generation: Generation) -> Text { "{shelf}/{record_prefix}{generation.name()}" }

// Returns the generation that a name on the shelf is about, if the name has this prefix.
fn named_after(prefix: Str, name: Str) -> Generation? {
  generations.parse(try name.strip_prefix(prefix))
}

fn all_named_after(prefix: Str, names: [Text]) -> List<Generation> {
  claim every generation: Generation {
    result.has(generation) == names.has("{prefix}{generation.name()}")
  } by {
    generations.name_reads_back(generation)
  }

  names.filter_map(name => named_after(prefix, name))
}

fn is_generation(name: Str) -> Bool { generations.parse(name) is not none }

// Whether a name on the shelf is that of a folder that's being filled or emptied.
fn is_working(name: Str) -> Bool {
  "{shelf}/{name}" == incoming or named_after(retired_prefix, name) is not none
}

// The only folders that are ever deleted. No reader is given one, and only this program makes them.
spec fn is_working_folder(path: Str) -> Bool {
  path == "generations/.incoming"
    or any generation: Generation { path == "generations/.old-{generation.name()}" }
}

// So a generation isn't deleted, or written to, while it has its name.
pub proof fn no_generation_is_a_working_folder(generation: Generation) {
  claim not is_working_folder(folder_of(generation))
}
