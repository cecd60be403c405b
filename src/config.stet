// The team's config file: who the mails are from, and each section's limits and owners.
import format
import json { Json }
import smtp
import ./budgets { Limits }

pub type Email = Text where smtp.Address.parse(it) is not none, "must be a mail address"

pub type Owners = List<Email>
  where it.size > 0, "needs at least one owner", Set.of(it).size == it.size, "lists an owner twice"

pub data Policy { limits: format.Flat<Limits>, owners: Owners }

pub data Config is Json { sender: Email, sections: Map<Text, Policy> }
  where sections.size > 0, "needs at least one section"

pub data BadConfig { message: Text }

// A misspelled field is an error.
pub fn parse(input: [u8]) -> Config {
  json.decode_strict<Config>(input) catch e {
    // The error's own text would hide the section's name.
    fail BadConfig {
      message: if e.path.is_empty() { "{e.reason}" } else { "{e.path}: {e.reason}" },
    }
  }
}
