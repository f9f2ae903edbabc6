// The definitions that a database holds.
import ./syntax { Check, Definition, Rule, Table }
import ./values { TableId }

// The rules are in the order that they fire: highest priority first, and ties by name. The checks
// are by name. The type is unique, since a copy for each definition or command would be slow, and
// easy to make by accident.
pub unique type Catalog {
  pub readonly tables: List<Table> = [],
  pub readonly rules: List<Rule> = [],
  pub readonly checks: List<Check> = [],
}
  claim every later in 0..@rules.size {
    every earlier in 0..later {
      @rules[earlier].priority >= @rules[later].priority
        and @rules[earlier].name != @rules[later].name
    }
  }
  claim every later in 0..@checks.size {
    every earlier in 0..later { @checks[earlier].name < @checks[later].name }
  }

pub fn Catalog.new() -> Catalog { Catalog {} }

pub fn Catalog.duplicate(self) -> Catalog {
  Catalog { tables: @tables, rules: @rules, checks: @checks }
}

pub fn Catalog.find_table(self, name: Str) -> TableId? {
  @tables.find_where(each => each.name == name)
}

pub fn Catalog.has_check(self, name: Str) -> Bool { @checks.any(check => check.name == name) }

// A rule or a check replaces any other of its kind and name, and no other is lost. No table moves,
// since rows name it by its position.
pub spec fn Catalog.has_applied(self, definition: Definition, earlier: Catalog) -> Bool {
  earlier.tables.is_prefix_of(@tables)
    and every rule: Rule {
      @rules.has(rule) == match definition {
        :add_table(_) | :add_check(_) | :drop_check(_) => earlier.rules.has(rule)
        :add_rule(added) => rule == added or (earlier.rules.has(rule) and rule.name != added.name)
        :drop_rule(name) => earlier.rules.has(rule) and rule.name != name
      }
    }
    and every check: Check {
      @checks.has(check) == match definition {
        :add_table(_) | :add_rule(_) | :drop_rule(_) => earlier.checks.has(check)
        :add_check(added) =>
          check == added or (earlier.checks.has(check) and check.name != added.name)
        :drop_check(name) => earlier.checks.has(check) and check.name != name
      }
    }
}

pub fn Catalog.apply(edit self, definition: Definition) {
  claim @has_applied(definition, old self)

  match definition {
    :add_table(added) => if @find_table(added.name) is none { @tables.push(added) }
    :add_rule(added) => {
      @rules.retain(rule => rule.name != added.name)
      place = @rules.find_where(rule => fires_before(added, rule)) else @rules.size
      @rules.insert(place, added)
    }
    :drop_rule(name) => @rules.retain(rule => rule.name != name)
    :add_check(added) => {
      @checks.retain(check => check.name != added.name)
      place = @checks.find_where(check => added.name < check.name) else @checks.size
      @checks.insert(place, added)
    }
    :drop_check(name) => @checks.retain(check => check.name != name)
  }
}

fn fires_before(first: Rule, second: Rule) -> Bool {
  if first.priority == second.priority {
    first.name < second.name
  } else {
    first.priority > second.priority
  }
}
