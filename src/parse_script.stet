part of parser

const byte_order_mark = "\u{feff}"

// Parses a whole script, so that a mistake anywhere in it is found before any of it runs.
pub fn parse_script(source: Str, known: Catalog) -> List<Statement> {
  text = line_ends.normalize(source)
  var input = scanner(text), defined = known.duplicate()
  var statements = List<Statement>(), begun = Set<Text>()
  _ = input.eat(byte_order_mark)
  while input.skip_to_token() is not none {
    var parser = Parser { input, catalog: defined }
    statement = parser.statement(edit begun) catch TooDeep(_) {
      fail parser.input.error("this is nested too deeply")
    }

    // The parser borrows `defined`, so each statement gets its own, and `input` catches up with it.
    _ = input.eat(parser.input.text_since(input.offset()))
    if statement is :define(definition) { defined.apply(definition) }
    statements.push(statement)
  }

  statements
}

// `begun` has the sessions that are between a begin and its commit or rollback.
fn Parser.statement(edit self, edit begun: Set<Text>) -> Statement {
  start = @mark()
  session = @eat_name_before(":") else ""
  if session == "" and @definition() is some(definition) {
    if not begun.is_empty() {
      is_check = definition is :add_check(_) | :drop_check(_)
      kind: Str = if is_check { "checks" } else { "tables and rules" }
      fail @input.error_at(start, "{kind} can't change while a transaction is open")
    }

    return :define(definition)
  }

  command = @command()
  if command is :begin and not begun.add(session) {
    fail @input.error_at(start, "this session already has a transaction open")
  }

  if command.ends_transaction() and not begun.swap_remove(session) {
    fail @input.error_at(start, "this session has no transaction open")
  }

  :command(session, command)
}

fn Parser.command(edit self) -> Command {
  if @action() is some(action) { return :perform(action) }

  command: Command = if @eat_keyword("begin") {
    :begin
  } else if @eat_keyword("commit") {
    @commit_command()
  } else if @eat_keyword("rollback") {
    :rollback
  } else if @eat_keyword("select") {
    :select(@query())
  } else {
    fail @input.error("expected a command")
  }

  @input.expect_token(";")
  command
}

// [or retry]
fn Parser.commit_command(edit self) -> Command {
  if not @eat_keyword("or") { return :commit }
  @expect_keyword("retry")
  :commit_or_retry
}
