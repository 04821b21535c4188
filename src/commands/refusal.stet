// Why a command exits with 1: it understood its files, and can't do what was asked.
import cli
import ../image { Damaged }
import ../input { InputError }

pub data Refusal { message: Text }

// It spells the file just as it was typed.
pub fn Refusal.of_file(file: cli.File, reason: Str) -> Refusal {
  Refusal { message: "{file.text()}: {reason}" }
}

// It spells the path without any `/./`. That suits one that wasn't typed whole, as in `invent`.
pub fn Refusal.of_path(path: Path, reason: Str) -> Refusal {
  Refusal { message: "{path.display()}: {reason}" }
}

pub fn Refusal.of_image(file: cli.File, reason: Damaged) -> Refusal {
  Refusal.of_file(file, reason.message)
}

pub fn Refusal.of_input(file: cli.File, error: InputError) -> Refusal {
  line = error.line.map(number => ":{number}") else ""
  Refusal { message: "{file.text()}{line}: {error.message}" }
}
