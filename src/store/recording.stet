// Saving a generation's record, and reading it back.
part of store

// A plain `save` would choose its own name for the draft, and cleanup has to know it.
fn Store.save_record(self, generation: Generation, record: Record) {
  // It's written and flushed as a draft, and takes its name in one step.
  claim before io.Folder.remove(top, path, _) { identical(top, @top) and path == new_record }
  claim before io.Folder.stage(top, _, bytes, at, _, durable, drafts) {
    identical(top, @top)
      and bytes == json.encode(record).bytes
      and at == new_record
      and durable
      and drafts is none
  }

  claim before io.Folder.rename(top, from, to, durable, into) {
    identical(top, @top)
      and from == new_record
      and to == record_file_of(generation)
      and durable
      and into is none
      and io.Folder.stage returned _
  }

  claim succeeds == io.Folder.rename returned _
  claim never uses files except [io.Folder.remove, io.Folder.stage, io.Folder.rename]

  @top.remove(new_record, durable: false)
  @top.stage(record_file_of(generation), json.encode(record), at: new_record, mode: 0o444)
  @top.rename(new_record, record_file_of(generation))
}

// Returns whichever record is saved under the generation's name, even a killed publish's, or none
// if there isn't one. It's refused if that's damaged.
fn saved_record(top: io.Folder, generation: Generation) -> Record? {
  claim if succeeds {
    if result is some(found) {
      any io.Folder.read(parent, path, _) returned saved {
        identical(parent, top)
          and path == record_file_of(generation)
          and any json.decode_saved<Record>(source) returned record {
            source == saved and identical(record, found)
          }
      }
    } else {
      io.Folder.read(top, record_file_of(generation)) failed io.Error { reason: :missing, .. }
    }
  }

  saved = top.read(record_file_of(generation)) catch io.Error { reason: :missing, .. } {
    return none
  }

  json.decode_saved<Record>(saved) catch _ { fail cannot_check(top, generation, "damaged") }
}

// Returns the saved record, unless that lists exactly the files of .old-NAME. Then it's from a
// publish that was killed, so NAME itself was made by an earlier ferry, which kept no checksums.
fn record_to_judge_by(top: io.Folder, generation: Generation) -> Record? {
  // No other saved record is ignored.
  claim if succeeds {
    any saved_record(parent, named) returned saved {
      identical(parent, top)
        and named == generation
        and (identical(result, saved)
          or (result is some(:no_checksums)
            and saved is some(:files(published))
            and any folders.checksums(folder) returned found {
              was_opened_at(folder, top, aside_of(generation)) and found == published
            }))
    }
  }

  // A writer replaces such a record before it deletes the folder, so the folder is read first.
  set_aside = files_set_aside(top, generation)
  record = saved_record(top, generation)
  if record is some(:files(published)) and set_aside == published { return :no_checksums }
  record
}

// Returns none if there's no such folder, or it's being deleted.
fn files_set_aside(top: io.Folder, generation: Generation) -> Checksums? {
  if top.stat(aside_of(generation))?.kind != :folder { return none }
  folders.checksums(top.subfolder(aside_of(generation))) catch io.Error { reason: :missing, .. } {
    return none
  }
}

fn cannot_check(top: io.Folder, generation: Generation, state: Str) -> Refused {
  file = top.name_of(record_file_of(generation))
  Refused { reason: "{file} is {state}, so {generation.name()} can't be checked" }
}
