// The tables, and the rules that the database keeps whichever route writes to them.
import server/db
import server/db_rules
import server/idempotency_sql

pub type Migrations {}

// At startup the server runs any of these that it hasn't run before. To change a table, add a step
// at the end, and never edit one that has run.
pub Migrations is db.Schema {
  steps = [
    // Another app has another id, so neither starts on the other's database.
    db.app_id("9935acd99b1dff63"),
    idempotency_sql.create_table,
    db.step(
      "create_account",
      """
        create table account (
          id bigserial primary key,
          name text not null,
          role text not null,
          token_hash bytea unique);
        insert into account (name, role) values ('admin', 'admin')
        """,
    ),
    db.step(
      "create_donor",
      """
        create table donor (id bigserial primary key, name text not null unique);
        alter table account
          add column donor_id bigint references donor,
          add constraint only_donors_have_one check ((role = 'donor') = (donor_id is not null))
        """,
    ),
    // `grant` is a keyword in SQL.
    db.step(
      "create_grant",
      """
        create table donor_grant (
          id bigserial primary key,
          donor_id bigint not null references donor,
          name text not null,
          starts_on date not null,
          ends_on date not null check (starts_on <= ends_on),
          locations text[] not null,
          overhead_percent numeric(5, 2) not null check (overhead_percent between 0 and 100),
          unique (donor_id, name));
        create table budget_line (
          id bigserial primary key,
          grant_id bigint not null references donor_grant,
          category text not null,
          budget numeric(13, 3) not null check (budget >= 0),
          unique (grant_id, category))
        """,
    ),
    db.step(
      "create_expense",
      """
        create table expense (
          id bigserial primary key,
          spent_on date not null,
          location text not null,
          category text not null,
          amount numeric(13, 3) not null check (amount > 0),
          description text not null,
          entered_by bigint not null references account,
          entered_at timestamptz not null default now())
        """,
    ),
    db.step(
      "create_share",
      """
        alter table budget_line add unique (id, grant_id);
        create table share (
          id bigserial primary key,
          expense_id bigint not null references expense,
          grant_id bigint not null,
          budget_line_id bigint not null,
          amount numeric(13, 3) not null check (amount > 0),
          status text not null
            check (status in ('proposed', 'submitted', 'accepted', 'disallowed')),
          foreign key (budget_line_id, grant_id) references budget_line (id, grant_id));
        create index share_by_expense on share (expense_id);
        create index share_by_budget_line on share (budget_line_id);
        create index share_by_grant on share (grant_id, status, id)
        """,
    ),
    db_rules.always(
      "expense_is_claimed_once",
      "expense",
      """
        amount >= (
          select coalesce(sum(amount), 0) from share
          where expense_id = expense.id and status <> 'disallowed')
        """,
    ),
    db_rules.always(
      "budget_line_is_not_overspent",
      "budget_line",
      """
        budget >= (
          select coalesce(sum(amount), 0) from share
          where budget_line_id = budget_line.id and status <> 'disallowed')
        """,
    ),
    db_rules.always(
      "share_is_eligible",
      "share",
      """
        status = 'disallowed' or exists (
          select 1 from expense, donor_grant, budget_line
          where expense.id = share.expense_id and donor_grant.id = share.grant_id
            and budget_line.id = share.budget_line_id
            and expense.spent_on between donor_grant.starts_on and donor_grant.ends_on
            and expense.location = any (donor_grant.locations)
            and expense.category = budget_line.category)
        """,
    ),
    db.step(
      "create_claim",
      """
        create table claim (
          id bigserial primary key,
          grant_id bigint not null references donor_grant,
          number bigint not null check (number > 0),
          submitted_by bigint not null references account,
          submitted_at timestamptz not null default now(),
          unique (grant_id, number),
          unique (id, grant_id));
        alter table share
          add column claim_id bigint,
          add column line_number bigint,
          add column overhead numeric(13, 3) check (overhead between 0 and amount),
          add foreign key (claim_id, grant_id) references claim (id, grant_id),
          add unique (claim_id, line_number),
          add constraint claimed_share_is_a_line check (
            num_nonnulls(claim_id, line_number, overhead)
              = case status when 'proposed' then 0 else 3 end)
        """,
    ),
    db_rules.on_insert(
      "claim_numbers_have_no_gap",
      "claim",
      """
        new.number = 1
          or exists (select 1 from claim where grant_id = new.grant_id and number = new.number - 1)
        """,
    ),
    db_rules.on_update("claim_is_never_changed", "claim", "false"),
    db_rules.on_delete("claim_is_never_deleted", "claim", "false"),
    db_rules.on_update(
      "line_is_never_rewritten",
      "share",
      """
        old.status = 'proposed' or (
          new.expense_id = old.expense_id and new.budget_line_id = old.budget_line_id
            and new.claim_id = old.claim_id and new.line_number = old.line_number
            and new.amount = old.amount and new.overhead = old.overhead)
        """,
    ),
    db_rules.on_delete("line_is_never_deleted", "share", "old.status = 'proposed'"),
    db.step(
      "add_decision",
      """
        alter table share
          add column overhead_reversed numeric(13, 3) not null default 0,
          add column reason text,
          add column decided_by bigint references account,
          add column decided_at timestamptz,
          add constraint disallowing_reverses_overhead check (
            overhead_reversed = case status when 'disallowed' then overhead else 0 end)
        """,
    ),
    db_rules.on_update(
      "disallowed_line_is_final",
      "share",
      "old.status <> 'disallowed' or new.status = 'disallowed'",
    ),
    db.step(
      "index_proposal",
      """
        create unique index one_proposal_per_line on share (expense_id, budget_line_id)
          where status = 'proposed'
        """,
    ),
    db_rules.always(
      "rejected_cost_goes_elsewhere",
      "share",
      """
        status <> 'proposed' or not exists (
          select 1 from share rejected
          where rejected.expense_id = share.expense_id and rejected.grant_id = share.grant_id
            and rejected.status = 'disallowed')
        """,
    ),
    db.step("add_void", "alter table expense add column voided_by bigint references account"),
    db_rules.always(
      "void_expense_is_not_claimed",
      "expense",
      """
        voided_by is null
          or not exists (
            select 1 from share where expense_id = expense.id and status <> 'disallowed')
        """,
    ),
    // If a few lines have most of the shares, Postgres would scan them all for each other line too.
    db.step(
      "expect_many_budget_lines",
      "alter table share alter column budget_line_id set (n_distinct = 1000)",
    ),
    // So a share only becomes a line by an update, which the next rules check.
    db_rules.on_insert("share_starts_as_a_proposal", "share", "new.status = 'proposed'"),
    db_rules.on_update(
      "overhead_is_at_the_grants_rate",
      "share",
      """
        old.status <> 'proposed' or new.status = 'proposed' or new.overhead = (
          select trunc(new.amount * overhead_percent * 0.01, 3) from donor_grant
          where id = new.grant_id)
        """,
    ),
    // A claim says how many lines it has, and each of those numbers is taken from the start, so
    // there's no room for another. Older claims have no count, and the rule then allows no number.
    // An older build doesn't write the count, so it can't make claims.
    db.step("add_line_count", "alter table claim add column line_count bigint").block_rollback(),
    db_rules.on_insert(
      "new_claim_has_all_its_lines",
      "claim",
      "new.line_count > 0 and new.line_count = (select count(*) from share where claim_id = new.id)",
    ),
    db_rules.on_update(
      "old_claim_gets_no_more_lines",
      "share",
      """
        old.status <> 'proposed' or new.status = 'proposed' or exists (
          select 1 from claim where id = new.claim_id and new.line_number between 1 and line_count)
        """,
    ),
    db_rules.on_update(
      "line_only_moves_forward",
      "share",
      """
        (old.status, new.status) in (
          ('proposed', 'submitted'), ('submitted', 'accepted'), ('submitted', 'disallowed'),
          ('accepted', 'disallowed'))
        or (new.status, new.reason, new.decided_by, new.decided_at)
          is not distinct from (old.status, old.reason, old.decided_by, old.decided_at)
        """,
    ),
    db.step(
      "check_decision",
      """
        alter table share add constraint line_records_its_decision check (
          (reason is not null) = (status = 'disallowed')
            and num_nonnulls(decided_by, decided_at)
              = case when status in ('accepted', 'disallowed') then 2 else 0 end)
        """,
    ),
    db_rules.on_update(
      "only_its_donor_decides_a_line",
      "share",
      """
        new.decided_by is null or exists (
          select 1 from account, donor_grant
          where account.id = new.decided_by and donor_grant.id = new.grant_id
            and account.donor_id = donor_grant.donor_id)
        """,
    ),
    // A claim's line shows these columns of its expense, so to edit one would rewrite the claim.
    db_rules.on_update(
      "claimed_expense_is_never_edited",
      "expense",
      """
        (new.spent_on, new.location, new.category, new.description)
          = (old.spent_on, old.location, old.category, old.description)
        or not exists (select 1 from share where expense_id = new.id and status <> 'proposed')
        """,
    ),
    db_rules.on_update("grant_keeps_its_donor", "donor_grant", "new.donor_id = old.donor_id"),
    // `rejected_cost_goes_elsewhere` misses a share that's proposed and claimed in one transaction.
    db_rules.on_update(
      "rejected_cost_is_not_claimed_again",
      "share",
      """
        old.status <> 'proposed' or new.status = 'proposed' or not exists (
          select 1 from share
          where expense_id = new.expense_id and grant_id = new.grant_id and status = 'disallowed')
        """,
    ),
    db.step(
      "index_claim_by_time",
      "create unique index claim_by_time on claim (submitted_at, grant_id, number)",
    ),
    db_rules.on_insert(
      "claims_are_dated_in_order",
      "claim",
      """
        not exists (
          select 1 from claim
          where grant_id = new.grant_id and number < new.number and submitted_at > new.submitted_at)
        """,
    ),
    // `voucher` is as it was typed, and `voucher_key` is what's compared. An older build would take
    // a cost that was entered again for a new one.
    db.step(
      "add_voucher",
      """
        alter table expense
          add column voucher text,
          add column voucher_key text,
          add constraint voucher_has_a_key check ((voucher is null) = (voucher_key is null))
        """,
    ).block_rollback(),
    db.step(
      "index_voucher",
      """
        create unique index one_expense_per_voucher on expense (voucher_key)
          where voucher_key is not null and voided_by is null
        """,
    ),
    db.step(
      "index_void_vouchers_too",
      "create index expense_by_voucher on expense (voucher_key) where voucher_key is not null",
    ),
    // The voucher's other expenses are void, so they have no line left to disallow. It's therefore
    // enough to check a share as it's added, given the next two rules. An `always` would make a
    // large claim much slower.
    db_rules.on_insert(
      "rejected_voucher_goes_elsewhere",
      "share",
      """
        not exists (
          select 1 from expense, expense other, share rejected
          where expense.id = new.expense_id
            and other.voucher_key = expense.voucher_key and other.id <> expense.id
            and rejected.expense_id = other.id and rejected.grant_id = new.grant_id
            and rejected.status = 'disallowed')
        """,
    ),
    db_rules.on_update(
      "share_keeps_its_expense_and_grant",
      "share",
      "new.expense_id = old.expense_id and new.grant_id = old.grant_id",
    ),
    db_rules.on_update(
      "expense_keeps_its_voucher",
      "expense",
      "(new.voucher, new.voucher_key) is not distinct from (old.voucher, old.voucher_key)",
    ),
    // The rules look up an expense's shares on one grant. Without this index or any statistics,
    // Postgres reads all of the grant's shares for each line of a claim.
    db.step(
      "index_share_by_expense_and_grant",
      """
        create index share_by_expense_and_grant on share (expense_id, grant_id);
        drop index share_by_expense
        """,
    ),
    // A share's live cost is its amount less these two. An older build would count the whole
    // amount. The checks start at once, so one that's still serving can't disallow a line after the
    // fill.
    db.step(
      "add_credited_cost",
      """
        alter table share
          add column cost_disallowed numeric(13, 3) not null default 0 check (cost_disallowed >= 0),
          add column cost_withdrawn numeric(13, 3) not null default 0 check (cost_withdrawn >= 0),
          add constraint credits_fit_their_line check (
            cost_disallowed + cost_withdrawn <= case status when 'proposed' then 0 else amount end),
          drop constraint share_status_check,
          add constraint status_follows_live_cost check (
            case
              when cost_disallowed + cost_withdrawn < amount
                then status in ('proposed', 'submitted', 'accepted')
              when cost_disallowed > 0 then status = 'disallowed'
              else status = 'withdrawn'
            end) not valid,
          drop constraint disallowing_reverses_overhead,
          add constraint crediting_reverses_overhead check (
            overhead_reversed = coalesce(
              overhead
                - 0.001 * div(1000 * overhead * (amount - cost_disallowed - cost_withdrawn), amount),
              0)) not valid
        """,
    ).block_rollback(),
    db.step(
      "fill_cost_disallowed",
      "update share set cost_disallowed = amount where status = 'disallowed'",
    ),
    db.step(
      "check_credited_cost",
      """
        alter table share
          validate constraint status_follows_live_cost,
          validate constraint crediting_reverses_overhead
        """,
    ),
    // Few shares have credits. Finding just those takes half as long as subtracting from every
    // share.
    db.step(
      "index_credited_shares",
      """
        create index credited_share on share (budget_line_id)
          where cost_disallowed + cost_withdrawn > 0;
        create index rejected_share on share (expense_id, grant_id) where cost_disallowed > 0
        """,
    ),
    // Each of these seven replaces a rule that took a line to be wholly live or wholly disallowed.
    db_rules.always(
      "live_cost_fits_its_expense",
      "expense",
      """
        amount >= (
          select coalesce(sum(amount - cost_disallowed - cost_withdrawn), 0) from share
          where expense_id = expense.id)
        """,
    ),
    db_rules.drop("expense_is_claimed_once"),
    db_rules.always(
      "live_cost_fits_its_budget_line",
      "budget_line",
      """
        budget >= (select coalesce(sum(amount), 0) from share where budget_line_id = budget_line.id)
          - (select coalesce(sum(cost_disallowed + cost_withdrawn), 0) from share
            where budget_line_id = budget_line.id and cost_disallowed + cost_withdrawn > 0)
        """,
    ),
    db_rules.drop("budget_line_is_not_overspent"),
    db_rules.always(
      "live_cost_is_eligible",
      "share",
      """
        status in ('disallowed', 'withdrawn') or exists (
          select 1 from expense, donor_grant, budget_line
          where expense.id = share.expense_id and donor_grant.id = share.grant_id
            and budget_line.id = share.budget_line_id
            and expense.spent_on between donor_grant.starts_on and donor_grant.ends_on
            and expense.location = any (donor_grant.locations)
            and expense.category = budget_line.category)
        """,
    ),
    db_rules.drop("share_is_eligible"),
    db_rules.always(
      "void_expense_has_no_live_cost",
      "expense",
      """
        voided_by is null or not exists (
          select 1 from share
          where expense_id = expense.id and status not in ('disallowed', 'withdrawn'))
        """,
    ),
    db_rules.drop("void_expense_is_not_claimed"),
    db_rules.always(
      "disallowed_cost_goes_elsewhere",
      "share",
      """
        status <> 'proposed' or not exists (
          select 1 from share rejected
          where rejected.expense_id = share.expense_id and rejected.grant_id = share.grant_id
            and rejected.cost_disallowed > 0)
        """,
    ),
    db_rules.drop("rejected_cost_goes_elsewhere"),
    db_rules.on_update(
      "disallowed_cost_is_not_claimed_again",
      "share",
      """
        old.status <> 'proposed' or new.status = 'proposed' or not exists (
          select 1 from share
          where expense_id = new.expense_id and grant_id = new.grant_id and cost_disallowed > 0)
        """,
    ),
    db_rules.drop("rejected_cost_is_not_claimed_again"),
    db_rules.on_insert(
      "disallowed_voucher_goes_elsewhere",
      "share",
      """
        not exists (
          select 1 from expense, expense other, share rejected
          where expense.id = new.expense_id
            and other.voucher_key = expense.voucher_key and other.id <> expense.id
            and rejected.expense_id = other.id and rejected.grant_id = new.grant_id
            and rejected.cost_disallowed > 0)
        """,
    ),
    db_rules.drop("rejected_voucher_goes_elsewhere"),
    // Until now a line was disallowed whole, and its own row said why, by whom and when.
    db.step(
      "create_credit",
      """
        create table credit (
          claim_id bigint not null,
          number bigint not null check (number > 0),
          line bigint not null,
          kind text not null check (kind in ('disallowed', 'withdrawn')),
          cost numeric(13, 3) not null check (cost > 0),
          overhead numeric(13, 3) not null check (overhead >= 0),
          reason text not null,
          made_by bigint not null references account,
          made_at timestamptz not null,
          primary key (claim_id, number),
          foreign key (claim_id, line) references share (claim_id, line_number));
        create index credit_by_line on credit (claim_id, line);
        insert into credit
        select claim_id, row_number() over (partition by claim_id order by decided_at, line_number),
          line_number, 'disallowed', amount, overhead, reason, decided_by, decided_at
        from share where status = 'disallowed'
        """,
    ),
    db_rules.on_update("credit_is_never_changed", "credit", "false"),
    db_rules.on_delete("credit_is_never_deleted", "credit", "false"),
    db_rules.on_insert(
      "credit_follows_the_last_one",
      "credit",
      """
        new.number = 1 or exists (
          select 1 from credit
          where claim_id = new.claim_id and number = new.number - 1 and made_at <= new.made_at)
        """,
    ),
    db_rules.on_insert(
      "credit_has_the_right_author",
      "credit",
      """
        exists (
          select 1 from account, claim, donor_grant
          where account.id = new.made_by and claim.id = new.claim_id
            and donor_grant.id = claim.grant_id
            and case new.kind
              when 'withdrawn' then account.role = 'finance'
              else account.donor_id = donor_grant.donor_id
            end)
        """,
    ),
    // These two keep a line's totals equal to its credits', whichever is written. An `always` would
    // make a large claim much slower.
    db_rules.on_update(
      "line_adds_up_its_credits",
      "share",
      """
        (new.cost_disallowed, new.cost_withdrawn, new.overhead_reversed, new.reason)
          is not distinct from
          (old.cost_disallowed, old.cost_withdrawn, old.overhead_reversed, old.reason)
        or (
          select new.cost_disallowed = coalesce(sum(cost) filter (where kind = 'disallowed'), 0)
            and new.cost_withdrawn = coalesce(sum(cost) filter (where kind = 'withdrawn'), 0)
            and new.overhead_reversed = sum(overhead)
            and new.reason is not distinct from
              (array_agg(reason order by number desc) filter (where kind = 'disallowed'))[1]
          from credit where claim_id = new.claim_id and line = new.line_number)
        """,
    ),
    db_rules.on_insert(
      "credit_is_taken_off_its_line",
      "credit",
      """
        (select sum(cost) from credit where claim_id = new.claim_id and line = new.line) = (
          select cost_disallowed + cost_withdrawn from share
          where claim_id = new.claim_id and line_number = new.line)
        """,
    ),
    // A credit records its own author and time, so from here on a line's are those of its
    // acceptance.
    db.step(
      "check_decision_of_credited_line",
      """
        alter table share
          drop constraint line_records_its_decision,
          add constraint line_records_its_decision check (
            (reason is not null) = (cost_disallowed > 0)
              and (decided_by is null) = (decided_at is null)
              and (status in ('disallowed', 'withdrawn')
                or (decided_by is not null) = (status = 'accepted')))
        """,
    ),
    // `line_adds_up_its_credits` now says when a line's reason may change.
    db_rules.on_update(
      "line_keeps_its_decision",
      "share",
      """
        (old.status, new.status) in (('proposed', 'submitted'), ('submitted', 'accepted'))
        or ((new.decided_by, new.decided_at) is not distinct from (old.decided_by, old.decided_at)
          and (new.status = old.status
            or (old.status in ('submitted', 'accepted')
              and new.status in ('disallowed', 'withdrawn'))))
        """,
    ),
    db_rules.drop("line_only_moves_forward"),
    // The total of an expense's refunds. An older build would count that money as still spent.
    db.step(
      "add_refunded",
      """
        alter table expense
          add column refunded numeric(13, 3) not null default 0,
          add constraint refunds_fit_their_expense check (refunded between 0 and amount)
        """,
    ).block_rollback(),
    db_rules.on_update("refund_is_never_undone", "expense", "new.refunded >= old.refunded"),
    db_rules.always(
      "live_cost_fits_its_net_expense",
      "expense",
      """
        amount - refunded >= (
          select coalesce(sum(amount - cost_disallowed - cost_withdrawn), 0) from share
          where expense_id = expense.id)
        """,
    ),
    db_rules.drop("live_cost_fits_its_expense"),
    // The library forgets an idempotency key at `until_ms`, which it sets a day ahead. This moves
    // that to the year 9999. It has no setting for this, and a `repeats.key` of
    // our own wouldn't match the keys that are already stored. Before upgrading Stet, see
    // `stet doc MIGRATIONS.library`.
    db.step(
      "keep_idempotency_keys",
      """
        create function keep_idempotency_key() returns trigger language plpgsql as $$
          begin
            new.until_ms = 1000 * extract(epoch from date '9999-12-31');
            return new;
          end $$;
        create trigger keep_idempotency_key before insert or update on acted_once
          for each row execute function keep_idempotency_key()
        """,
    ),
    // Until now a voucher's key was made as a name's is. Those old keys stay, since they say which
    // of their expenses are one cost. Later entries are compared with `remade_key`, which
    // `vouchers.remake_old_keys` fills in.
    db.step(
      "add_remade_key",
      """
        alter table expense
          add column has_old_key boolean not null default true,
          add column remade_key text;
        create index expense_by_remade_key on expense (remade_key) where remade_key is not null;
        create index key_to_remake on expense (id)
          where voucher is not null and has_old_key and remade_key is null
        """,
    ).block_rollback(),
    // So an older build that's still serving can't enter a voucher.
    db_rules.on_insert(
      "new_voucher_has_no_old_key",
      "expense",
      "new.voucher is null or not new.has_old_key",
    ),
    db_rules.on_update(
      "old_key_is_remade_once",
      "expense",
      """
        new.has_old_key = old.has_old_key
          and (old.remade_key is null or new.remade_key = old.remade_key)
        """,
    ),
    // These two extend `one_expense_per_voucher` and `disallowed_voucher_goes_elsewhere`.
    db_rules.always(
      "old_voucher_is_taken_until_void",
      "expense",
      """
        has_old_key or voided_by is not null or not exists (
          select 1 from expense other
          where other.remade_key = expense.voucher_key and other.voided_by is null)
        """,
    ),
    db_rules.on_insert(
      "disallowed_old_voucher_goes_elsewhere",
      "share",
      """
        not exists (
          select 1 from expense, expense other, share rejected
          where expense.id = new.expense_id and not expense.has_old_key
            and other.remade_key = expense.voucher_key
            and rejected.expense_id = other.id and rejected.grant_id = new.grant_id
            and rejected.cost_disallowed > 0)
        """,
    ),
    // With no statistics for `remade_key`, a page of a large table's expenses takes 100 times as
    // long. Statistics for an empty table would only mislead Postgres.
    db.step(
      "analyze_remade_key",
      "do $$ begin if exists (select from expense) then analyze expense; end if; end $$",
    ),
  ]
}
