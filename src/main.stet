// scanpieces MODEL OUT
//
// Converts a polygon model into a folder of triangle pieces. Only this module touches files.
import cli
import file_trees
import io
import json
import streams
import system
import ./conversion { Conversion }
import ./documents { PieceFile, Settings }
import ./grid { Step }
import ./model { Model }
import ./notes { Note }
import ./obj
import ./piece { VertexLimit }
import ./problems

// All the output goes through one save, which makes a whole folder or none, and replaces nothing.
claim never uses files except [
  files.read,
  file_trees.save_tree_with,
  file_trees.TreeWriter.add_file,
]

claim before file_trees.save_tree_with(_, options, _) {
  options.durable
    and not (options.replace_target or options.allow_empty_target)
    and not file_trees.save_tree_with called
}

// Converts a polygon model in OBJ format into small indexed triangle pieces for a viewer.
data Options {
  model: cli.File,                     // the OBJ file to read
  out: cli.File,                       // the folder to create
  notes: cli.File?,                    // a JSON list of notes, each with the numbers of its faces
  max_vertices: VertexLimit = 65_535,  // the most vertices in one piece
  grid: Step = 0.0001,                 // the grid's step for positions, in the model's units
  spot_grid: Step = 0.00001,           // the grid's step for spots, where a photograph is 1 wide
  coarse: Step?,                       // add a coarse copy of each piece, at most this far from it
  join: Bool,                          // share vertices even where the model repeats its lines
}

Options is cli.Cli {
  model as "MODEL"
  out as "OUT"
  grid as "--grid STEP"
  spot_grid as "--spot-grid STEP"
  coarse as "--coarse DISTANCE"
}

table Trouble   | exit_code: u8 {
  invalid_input | 1
  unusable_path | 2
  not_saved     | 3
}

data Failure { trouble: Trouble, message: Text }

fn read_model(file: cli.File) -> Model {
  var reader = obj.Reader.new()
  {
    var input = io.reader(file.path()), lines = streams.LineReader.new(system.no_limit)
    while lines.next(() => input.next()) { reader.add_lines(lines.line_with_ending()) }
    reader.finish()
  } catch e {
    fail match e {
      problems.Invalid(invalid) => Failure {
        trouble: :invalid_input,
        message: "{file.text()}:{invalid.line}: {invalid.problem.message}",
      }
      io.Error(reason) => Failure { trouble: :unusable_path, message: reason.unquoted() }
      streams.LineTooLong(_) => panic("a line may be any length")
    }
  }
}

fn read_notes(file: cli.File, face_count: Size) -> List<Note> {
  {
    found = notes.read(io.read(file.path()))
    notes.check_faces(found, face_count)
    found
  } catch e {
    fail match e {
      io.Error(reason) => Failure { trouble: :unusable_path, message: reason.unquoted() }
      json.Error(reason) => Failure { trouble: :invalid_input, message: "{file.text()}: {reason}" }
      notes.NoSuchFace(missing) => Failure {
        trouble: :invalid_input,
        message: "{file.text()}: note {missing.note_number} names face {missing.face},"
          + " but the model has faces 1 to {face_count}",
      }
    }
  }
}

fn warn_of_lost_notes(remapped: [notes.Remapped]) {
  for at, note in remapped {
    if note.triangles.is_empty() and not note.collapsed_faces.is_empty() {
      io.print_error("scanpieces: note {at + 1} covers nothing, since all its faces collapsed")
    }
  }
}

// Saving would refuse too, but only after all the work.
fn check_is_free(out: cli.File) {
  is_taken = io.exists(out.path()) catch e {
    fail Failure { trouble: :unusable_path, message: e.unquoted() }
  }

  if is_taken {
    fail Failure {
      trouble: :unusable_path,
      message: "{out.text()} already exists, so name a new folder",
    }
  }
}

fn add_file(edit tree: file_trees.TreeWriter, name: Str, text: Str) {
  tree.add_file(name, fill: add => {
    add(text)
    add("\n")
  })
}

// The folder appears whole or not at all.
fn save(out: cli.File, converted: Conversion) {
  options = system.TreeOptions {
    max_total_bytes: Size.largest(),
    max_entries: Size.largest(),
    mode: 0o666,
  }

  file_trees.save_tree_with(out.path(), options, (edit tree) => {
    for number, piece in converted.pieces {
      file = PieceFile.of(converted.surface, piece)
      add_file(edit tree, documents.piece_name(number), json.encode(file))
    }

    add_file(edit tree, "manifest.json", json.encode(converted.manifest))
    add_file(edit tree, "notes.json", json.encode(converted.notes))
    add_file(edit tree, "report.json", json.encode(converted.report))
    if converted.copies is some(copies) {
      for number, piece in copies.pieces {
        file = PieceFile.of(converted.surface, piece)
        add_file(edit tree, documents.copy_name(number), json.encode(file))
      }

      add_file(edit tree, "coarse-notes.json", json.encode(copies.notes))
    }
  }) catch e {
    fail Failure { trouble: :not_saved, message: "couldn't save {out.text()}: {e}" }
  }
}

fn run(options: Options) {
  claim before Conversion.of(_, _, settings) {
    settings.max_vertices == options.max_vertices
      and settings.grid == options.grid
      and settings.spot_grid == options.spot_grid
      and settings.coarse == options.coarse
      and settings.is_joined() == options.join
  }

  claim if succeeds { file_trees.save_tree_with returned _ }

  check_is_free(options.out)
  model = read_model(options.model)
  attached: List<Note> = if options.notes is some(file) {
    read_notes(file, model.faces.size)
  } else {
    []
  }

  settings = Settings {
    max_vertices: options.max_vertices,
    grid: options.grid,
    spot_grid: options.spot_grid,
    coarse: options.coarse,
    join: if options.join { true } else { none },
  }

  converted = Conversion.of(model, attached, settings)
  save(options.out, converted)
  warn_of_lost_notes(converted.notes)
  Console.print(converted.report.summary(converted.pieces.size))
  if converted.copies is not none { Console.print(converted.manifest.coarse_summary()) }
}

// `cli` keeps an option's last value, which would drop the other notes. It could collect them in a
// list, but its help would then say that `--notes` can be repeated.
fn read_options() -> Options {
  options = cli.read<Options>("scanpieces")
  words = Env.args()
  end = words.find_where(word => word == "--") else words.size
  if words[..end].count(word => word == "--notes" or word.starts_with("--notes=")) > 1 {
    fail cli.invalid("scanpieces", "--notes can only be given once, so put the notes in one file")
  }

  options
}

fn main() -> u8 {
  options = read_options() catch e { return cli.report(e) }
  run(options) catch e {
    return io.report(e.trouble.exit_code, "scanpieces: {system.unquoted_line(e.message)}")
  }

  0
}
