// The definitions that a database holds.
import ./syntax { Definition, Table }
import ./values { TableId }

pub type Catalog { pub readonly tables: List<Table> = [] }

pub fn Catalog.new() -> Catalog { Catalog {} }

pub fn Catalog.find_table(self, name: Str) -> TableId? {
  @tables.find_where(each => each.name == name)
}

pub fn Catalog.apply(edit self, definition: Definition) {
  match definition {
    :add_table(added) => if @find_table(added.name) is none { @tables.push(added) }
  }
}
