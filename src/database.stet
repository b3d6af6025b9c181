// The tables, and the rules that the database itself keeps.
import server/db
import server/db_rules
import server/idempotency_sql

pub type Migrations {}

// At startup the server runs any of these that it hasn't run before. To change a table, add a step
// at the end, and never edit one that has run.
pub Migrations is db.Schema {
  steps = [
    db.app_id("7c8b49d26ff81597"),
    idempotency_sql.create_table,
    db.step("create_site", "create table site (id bigserial primary key, name text not null)"),
    db.step(
      "create_booth",
      """
        create table booth (
          id bigserial primary key,
          site_id bigint not null references site,
          name text not null,
          elections text[] not null,
          unique (site_id, name))
        """,
    ),
    db.step(
      "create_account",
      """
        create table account (
          id bigserial primary key,
          name text not null,
          role text not null check (role in ('observer', 'official', 'staff')),
          booth_id bigint references booth,
          token_hash bytea unique,
          unique (booth_id, id),
          constraint only_officials_have_booths check ((role = 'official') = (booth_id is not null)));
        insert into account (name, role) values ('admin', 'staff')
        """,
    ),
    db.step(
      "create_revision",
      """
        create table revision (
          booth_id bigint not null references booth,
          number bigint not null check (number >= 1),
          entered_by bigint not null,
          entered_at timestamptz not null default now(),
          primary key (booth_id, number),
          constraint entered_at_own_booth
            foreign key (booth_id, entered_by) references account (booth_id, id));
        create table tally (
          booth_id bigint not null,
          revision bigint not null,
          election text not null,
          received integer not null check (received between 0 and 999999),
          handed_out integer not null check (handed_out between 0 and 999999),
          canceled integer not null check (canceled between 0 and 999999),
          found integer not null check (found between 0 and 999999),
          is_sorted boolean not null,
          primary key (booth_id, revision, election),
          foreign key (booth_id, revision) references revision)
        """,
    ),
    db.step(
      "create_confirmation",
      """
        create table confirmation (
          booth_id bigint not null,
          revision bigint not null,
          confirmed_by bigint not null,
          confirmed_at timestamptz not null default now(),
          primary key (booth_id, revision),
          foreign key (booth_id, revision) references revision,
          constraint confirmed_at_own_booth
            foreign key (booth_id, confirmed_by) references account (booth_id, id))
        """,
    ),

    // What has been entered or confirmed is final, whichever route or program tries to alter it.
    db_rules.on_update("revision_is_final", "revision", "false"),
    db_rules.on_delete("revision_is_kept", "revision", "false"),
    db_rules.on_update("tally_is_final", "tally", "false"),
    db_rules.on_delete("tally_is_kept", "tally", "false"),
    db_rules.on_update("confirmation_is_final", "confirmation", "false"),
    db_rules.on_delete("confirmation_is_kept", "confirmation", "false"),

    // With the tally's key, these give a revision exactly its booth's elections from the start.
    db_rules.on_insert(
      "tally_is_for_booths_election",
      "tally",
      "exists (select 1 from booth where id = new.booth_id and new.election = any(elections))",
    ),
    db_rules.on_insert(
      "revision_has_every_election",
      "revision",
      """
        (select count(*) from tally where booth_id = new.booth_id and revision = new.number)
          = (select cardinality(elections) from booth where id = new.booth_id)
        """,
    ),
    db_rules.on_insert(
      "confirmed_by_second_official",
      "confirmation",
      """
        new.confirmed_by
          <> (select entered_by from revision where booth_id = new.booth_id and number = new.revision)
        """,
    ),

    // Only ADMIN_TOKEN signs in as the admin. This also ends any token that was issued for it.
    db.step(
      "admin_has_no_stored_token",
      """
        update account set token_hash = null where id = 1;
        alter table account
          add constraint admin_has_no_stored_token check (id <> 1 or token_hash is null)
        """,
    ),

    // A booth's revisions run 1, 2, 3, and only the last can gain a confirmation.
    db_rules.on_insert(
      "revision_follows_the_last",
      "revision",
      """
        new.number = 1
          or exists (select 1 from revision where booth_id = new.booth_id and number = new.number - 1)
        """,
    ),
    db_rules.on_insert(
      "confirmed_while_latest",
      "confirmation",
      "not exists (select 1 from revision where booth_id = new.booth_id and number > new.revision)",
    ),

    // Otherwise an old revision could gain an election, or come to show another signer's name.
    db_rules.on_update("booth_is_final", "booth", "false"),
    db_rules.on_update(
      "only_a_token_is_replaced",
      "account",
      """
        new.id = old.id and new.name = old.name and new.role = old.role
          and new.booth_id is not distinct from old.booth_id
        """,
    ),

    db.step(
      "create_recount",
      """
        create table recount (
          booth_id bigint not null,
          number bigint not null check (number >= 1),
          revision bigint not null,
          election text not null,
          pile text not null check (pile in ('received', 'handed_out', 'canceled', 'found')),
          count integer not null check (count between 0 and 999999),
          counted_by bigint not null,
          counted_at timestamptz not null default now(),
          primary key (booth_id, number),
          constraint recount_is_of_a_tally
            foreign key (booth_id, revision, election) references tally,
          constraint counted_at_own_booth
            foreign key (booth_id, counted_by) references account (booth_id, id))
        """,
    ),
    db_rules.on_update("recount_is_final", "recount", "false"),
    db_rules.on_delete("recount_is_kept", "recount", "false"),
    db_rules.on_insert(
      "recounted_while_latest",
      "recount",
      "not exists (select 1 from revision where booth_id = new.booth_id and number > new.revision)",
    ),

    db.step(
      "create_closure",
      """
        create table closure (
          booth_id bigint not null,
          revision bigint not null,
          closed_by bigint not null,
          closed_at timestamptz not null default now(),
          primary key (booth_id, revision),
          constraint closed_once_confirmed foreign key (booth_id, revision) references confirmation,
          constraint closed_at_own_booth
            foreign key (booth_id, closed_by) references account (booth_id, id))
        """,
    ),
    db_rules.on_update("closure_is_final", "closure", "false"),
    db_rules.on_delete("closure_is_kept", "closure", "false"),
    db_rules.on_insert(
      "closed_by_second_official",
      "closure",
      """
        new.closed_by
          <> (select entered_by from revision where booth_id = new.booth_id and number = new.revision)
        """,
    ),
    db_rules.on_insert(
      "closed_while_latest",
      "closure",
      "not exists (select 1 from revision where booth_id = new.booth_id and number > new.revision)",
    ),
    db_rules.on_insert(
      "recounted_while_open",
      "recount",
      "not exists (select 1 from closure where booth_id = new.booth_id and revision = new.revision)",
    ),
    db_rules.on_insert(
      "closed_once_sorted",
      "closure",
      """
        not exists (
          select 1 from tally
          where booth_id = new.booth_id and revision = new.revision and not is_sorted)
        """,
    ),

    // The next three steps together say what a closure needs of the recounts:
    // - `closed_once_settled`: every pile in a balance that's off is settled.
    // - `closed_once_counted`: no election is blank.
    // - `closed_once_undisputed`: no pile is disputed.
    // They check `recounts.latest` and `status.can_close`, so they share nothing with those.

    // A pile in a balance that's off needs a recount that stands and equals its total. This also
    // refuses any other pile whose standing recount differs. It doesn't see a recount that has
    // ended, which can still dispute its pile, so that's left to `closed_once_undisputed`.
    db_rules.on_insert(
      "closed_once_settled",
      "closure",
      """
        not exists (
          select 1
          from tally shown, unnest(
            array['received', 'handed_out', 'canceled', 'found'],
            array[shown.received, shown.handed_out, shown.canceled, shown.found]
          ) with ordinality as own (pile, total, place)
          where shown.booth_id = new.booth_id and shown.revision = new.revision and not coalesce(
            (select latest.count = own.total
              from (
                select revision, count from recount
                where booth_id = new.booth_id and election = shown.election and pile = own.pile
                order by number desc limit 1) latest
              where not exists (
                select 1 from tally since
                where booth_id = new.booth_id and election = shown.election
                  and revision >= latest.revision
                  and ((array[received, handed_out, canceled, found])[own.place] <> own.total
                    or (own.pile = 'found' and is_sorted <> shown.is_sorted)))),
            (own.pile = 'found' or shown.received = shown.handed_out + shown.canceled)
              and (own.pile in ('received', 'canceled') or shown.handed_out = shown.found)))
        """,
    ),

    // An election that's all zeros needs a recount of 0 papers received, which still stands.
    db_rules.on_insert(
      "closed_once_counted",
      "closure",
      """
        not exists (
          select 1 from tally shown
          where shown.booth_id = new.booth_id and shown.revision = new.revision
            and greatest(shown.received, shown.handed_out, shown.canceled, shown.found) = 0
            and not exists (
              select 1
              from (
                select revision, count from recount
                where booth_id = new.booth_id and election = shown.election and pile = 'received'
                order by number desc limit 1) latest
              where latest.count = 0 and not exists (
                select 1 from tally since
                where booth_id = new.booth_id and election = shown.election
                  and revision >= latest.revision and received <> 0)))
        """,
    ),

    // Each pile's latest recount equals its total, even if a revision has ended that recount.
    db_rules.on_insert(
      "closed_once_undisputed",
      "closure",
      """
        not exists (
          select 1
          from tally shown, unnest(
            array['received', 'handed_out', 'canceled', 'found'],
            array[shown.received, shown.handed_out, shown.canceled, shown.found]
          ) as own (pile, total)
          where shown.booth_id = new.booth_id and shown.revision = new.revision
            and own.total <> (
              select count from recount
              where booth_id = new.booth_id and election = shown.election and pile = own.pile
              order by number desc limit 1))
        """,
    ),
  ]
}
