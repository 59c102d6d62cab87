// The register that this browser keeps, and what follows from it.
import storage
import ./rules/clashes
import ./rules/register { Register }
import ./rules/sample

const sample_register: Register = sample.build()

live saved = storage.slot("register", sample_register, from_text: read_saved)

pub live current: Register = @saved.value
pub live vocabulary = @current.vocabulary
pub live all_clashes = clashes.find(@vocabulary)
pub live open_clashes = @current.open(@all_clashes)

fn read_saved(text: Str) -> Register? {
  register.read(text) catch _ { return none }
}
