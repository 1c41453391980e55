// The tables.
import server/db
import server/db_group
import server/jobs_sql
import server/members_sql

pub type Migrations {}

// At startup the server runs any of these that it hasn't run before. To change a table, add a step
// at the end, and never edit one that has run.
pub Migrations is db.Schema {
  steps = [
    db.app_id("f7e39f5a94635df8"),
    db.step(
      "create_account",
      """
        create table account (
          id bigserial primary key,
          name text not null unique,
          role text not null,
          token_hash bytea unique);
        insert into account (name, role) values ('admin', 'operator')
        """,
    ),
    db_group.create_table,
    db.step(
      "create_block",
      """
        create table block (
          id bigserial primary key,
          prefix text not null unique,
          version bigint not null,
          records jsonb not null);
        create table contact (
          id bigserial primary key,
          block_id bigint not null references block,
          holder_id bigint not null references account,
          email text not null,
          unique (block_id, email));
        create index contact_by_holder on contact (holder_id, block_id)
        """,
    ),
    db.step(
      "create_pending_proposal",
      """
        create table pending_proposal (
          id bigserial primary key,
          block_id bigint not null references block,
          proposer_id bigint not null references account,
          proposed_at timestamptz not null,
          version bigint not null,
          records jsonb not null,
          asked jsonb not null,
          approved jsonb not null,
          status text not null check (status = 'pending'));
        create index pending_proposal_by_block on pending_proposal (block_id, id)
        """,
    ),
    jobs_sql.create_calls_table,
    members_sql.create_email_code_table,
    db.step(
      "add_address_version",
      "alter table contact add address_version bigint not null default 1",
    ),

    // The key is the id that it had while it was pending, so a proposal can't end twice.
    db.step(
      "create_ended_proposal",
      """
        create table ended_proposal (
          id bigint primary key,
          block_id bigint not null references block,
          proposer_id bigint not null references account,
          proposed_at timestamptz not null,
          version bigint not null,
          records jsonb not null,
          asked jsonb not null,
          approved jsonb not null,
          status text not null check (status in ('applied', 'rejected', 'lapsed')),
          ended_at timestamptz not null default now())
        """,
    ),

    // The admin's token is a setting. A stored one would outlast a change to that.
    db.step(
      "forbid_stored_admin_token",
      """
        update account set token_hash = null where id = 1;
        alter table account add constraint admin_has_no_stored_token
          check (id <> 1 or token_hash is null)
        """,
    ),

    // Blocks that overlap already are kept, so the constraint leaves out those that are inside
    // another. overlaps.stet says how their addresses stay taken.
    db.step(
      "forbid_overlapping_blocks",
      """
        alter table block add is_nested boolean not null default false;
        create index block_by_addresses on block using gist ((prefix::cidr) inet_ops);
        update block set is_nested = true
          where exists (select from block wider where wider.prefix::cidr >> block.prefix::cidr);
        alter table block add constraint blocks_do_not_overlap
          exclude using gist ((prefix::cidr) inet_ops with &&) where (not is_nested)
        """,
    ),
    db.step("add_contact_edits", "alter table block add contact_edits bigint not null default 0"),

    // A notice now holds its contact's address, in case they're removed before it goes out. This
    // gives one to those that are waiting, in the table of `jobs_sql.create_calls_table`.
    db.step(
      "address_queued_notices",
      """
        update st_call
        set body = convert_to(
          (convert_from(body, 'UTF8')::jsonb || jsonb_build_object('email', contact.email))::text,
          'UTF8')
        from contact
        where queue = 'applied_notices/'
          and contact.id = (convert_from(body, 'UTF8')::jsonb ->> 'contact_id')::bigint
        """,
    ),
  ]
}
