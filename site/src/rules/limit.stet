// The limit on clashes. Past it every search fails with `TooMany`, and gives none of them, so that
// some can't be taken for all.
import ./clash { Clash }

// Clashes can grow with the cube of the commands, so no search goes on past this many.
pub const max_listed: Size = 100_000

pub data TooMany {}

// How a search ended, for the page to keep, since a live value can't fail.
pub type Listing = listed(List<Clash>) | too_many

pub fn Listing.narrowed(self, narrow: fn([Clash]) -> List<Clash>) -> Listing {
  match self {
    :listed(clashes) => :listed(narrow(clashes))
    :too_many => :too_many
  }
}

pub fn too_many_text(opening: Str, counted: Str = "clashes") -> Text {
  "{opening} {max_listed.with_commas()} {counted}, which is too many to list."
}

expect too_many_text("There are more than")
  == "There are more than 100,000 clashes, which is too many to list."
