// The rows that the server saves. A form shows the message that follows each `where`.
import unicode
import server/store

pub type UserName = Text
  where not it.is_blank() and it.char_count() <= 100, "Enter a name of up to 100 characters."

pub type Name = Text
  where not it.is_blank() and it.char_count() <= 100, "Fill this in, in up to 100 characters."

pub type Notes = Text where it.char_count() <= 2_000, "Keep this to 2,000 characters."

// ## Workshops

pub data Profile { name: Name, quarter: Name, notes: Notes = "" }
pub data Workshop { profile: Profile }

// A ranking shows workshops by name, so no two may share one.
pub data WorkshopIndexes { name: store.Index<Text> }

pub WorkshopIndexes is store.Indexes<Text, Workshop> {
  fn add_keys(edit self, _id: Text, workshop: Workshop) {
    @name.add_unique(unicode.name_key(workshop.profile.name))
  }
}
