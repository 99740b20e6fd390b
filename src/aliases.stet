// The shop goes by the file, or by an export, and either may have an outfit under a name that the
// director has since changed or taken back.
import ./renaming { Renaming }

// For a name that the shop may write, the outfit's name in one version of the play.
pub type Aliases { outfits: Map<Text, Text> = Map() }

pub fn Aliases.new() -> Aliases { Aliases {} }

pub fn Aliases.is_empty(self) -> Bool { @outfits.is_empty() }

// No outfit has a time from itself, so a change between two of its names stays as it's written.
pub fn Aliases.pair(self, from: Str, to: Str) -> (Text, Text) {
  (off, on) = (@outfit(from), @outfit(to))
  if off == on { (from, to) } else { (off, on) }
}

fn Aliases.outfit(self, name: Str) -> Text { @outfits.get(name) else name }

// Returns the aliases for the version on the other side of a rename.
pub fn Aliases.across(self, renaming: Renaming) -> Aliases {
  names = @outfits.keys() + [renaming.was, renaming.now]
  Aliases { outfits: Map.of(names, name => (name, renaming.apply(@outfit(name)))) }
}

// `saved` has the outfits of the play as it was opened or last saved.
pub type Trail { saved: Set<Text>, aliases: Aliases = Aliases() }

pub fn Trail.new(saved: Set<Text>) -> Trail { Trail { saved } }

// In each of these, `named` has the outfits that the script names now, whether or not they're worn.
pub fn Trail.follow(edit self, renaming: Renaming, named: Set<Text>) {
  @aliases = @aliases.across(renaming)
  @aliases.outfits.retain((name, _) => @saved.has(name) or not named.has(name))
}

// The earlier names are kept, since the shop may still have them in front of it.
pub fn Trail.mark_saved(edit self, named: Set<Text>) {
  @aliases.outfits.retain((name, _) => not named.has(name))
  @saved = named
}

// A name that's in use means itself, unless the file has it for another outfit that's still there.
pub fn Trail.aliases_for(self, named: Set<Text>) -> Aliases {
  Aliases {
    outfits: @aliases.outfits.filter(
      (name, outfit) => not named.has(name) or (@saved.has(name) and named.has(outfit))
    ),
  }
}
