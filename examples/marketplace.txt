# A theme marketplace. The first column of a table is its key.
table themes (id text, hidden bool);
table releases (id int, theme text, supported bool);
table bundles (id text, hidden bool);
table members (id int, bundle text, theme text);

rule hide_theme priority 20 on update, delete of releases
when old.supported and not exists(releases where theme = old.theme and supported = true) {
  update themes set hidden = true where id = old.theme;
}

rule hide_bundles priority 10 on insert, update of themes when new.hidden {
  for member in members where theme = new.id {
    update bundles set hidden = true where id = member.bundle;
  }
}

rule check_member priority 10 on insert, update of members
when exists(themes where id = new.theme and hidden = true) {
  update bundles set hidden = true where id = new.bundle;
}

check has_theme on releases: exists(themes where id = row.theme);
check lists_theme on members: exists(themes where id = row.theme);

# The rules above hide such a bundle, and this keeps it hidden.
check stays_hidden on members:
  not (exists(themes where id = row.theme and hidden = true)
    and exists(bundles where id = row.bundle and hidden = false));

begin;
insert themes (id = "aurora", hidden = false);
insert releases (id = 1, theme = "aurora", supported = true);
insert releases (id = 2, theme = "aurora", supported = true);
insert bundles (id = "starter", hidden = false);
insert members (id = 1, bundle = "starter", theme = "aurora");
commit;
