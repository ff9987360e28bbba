// The crafts within which workshops are ranked, each with the name that it goes by in Morocco.
pub table Craft | label: Str | local_name: Str {
  plaster       | "Plaster"  | "gebs"
  timber        | "Timber"   | "nejjara"
  tile          | "Tile"     | "zellij"
}
