// A role's change of name.

// A role wears an outfit of its own name, and `has_outfit` says that this is renamed with it.
pub data Renaming { was: Text, now: Text, has_outfit: Bool = true }

// This goes with every other kind of edit.
pub const unchanged = Renaming { was: "", now: "", has_outfit: false }

// The two names trade places, so no two names become one, and a renaming is its own undoing.
pub fn Renaming.role(self, name: Str) -> Text {
  if name == @was { @now } else if name == @now { @was } else { name }
}

pub fn Renaming.outfit(self, name: Str) -> Text {
  if @has_outfit { @role(name) } else { name }
}
