// The words that a file may use for a role, a material, a purpose, dirt, a bin or a picture.
import ./picture { Picture }
import ./waste { Bin, Dirt, Material, Purpose, Role }

// A download writes a value's `name`, and the page shows its `label`.
pub data Word<T> { value: T, name: Text, label: Text }

fn word<T>(take value: T, name: Str, label: Str) -> Word<T> { Word { value, name, label } }

pub trait Worded { const words: List<Word<Self>> }

pub Role is Worded { words = Role.all.map(it => word(it, it.name, it.label)) }
pub Material is Worded { words = Material.all.map(it => word(it, it.name, it.label)) }
pub Purpose is Worded { words = Purpose.all.map(it => word(it, it.name, it.label)) }
pub Dirt is Worded { words = Dirt.all.map(it => word(it, it.name, it.label)) }
pub Bin is Worded { words = Bin.all.map(it => word(it, it.name, it.label)) }
pub Picture is Worded { words = Picture.all.map(it => word(it, it.name, it.label)) }

// A cell that has either spelling, in any capitals.
pub data Spelled<T> { value: T, typed: Text }

pub Spelled<T: Worded + Copy + Owned> is Shown, FromText {
  misfit = "must be one of the allowed values ({T.words.map(it => it.name).join(", ")})"

  fn text(self) -> Text { @typed }

  fn read(text: Str) -> Spelled<T>? {
    T.words
      .first_where(it => text.equals_no_case_ascii(it.name) or text.equals_no_case_ascii(it.label))
      .map(it => Spelled { value: it.value, typed: text })
  }
}
