// Makes what a test needs from script, with no files.
import ./catalog { Catalog }
import ./database { Database }
import ./parser
import ./syntax { Action }

// Returns a database that has the script's definitions, and no rows.
pub fn database_of(script: Str) -> Database {
  var state = Database.new()
  for statement in parser.parse_script(script, state.catalog) {
    if statement is :define(definition) { state.define(definition) }
  }

  state
}

pub fn catalog_of(script: Str) -> Catalog { database_of(script).catalog.duplicate() }

pub fn action_of(source: Str, known: Catalog) -> Action {
  [:command(_, :perform(action))] =
    parser.parse_script(source, known) else panic("this is one action")
  action
}
