// The tables, and how accounts are kept.
import server/api_keys_sql
import server/db
import server/db_rules
import server/idempotency_sql
import server/jobs_sql
import server/members_sql
import server/session_sql

pub const accounts: members_sql.Accounts = members_sql.Accounts {}

pub type Migrations {}

// At startup the server runs any of these that it hasn't run before. To change a table, add a step
// at the end, and never edit one that has run.
pub Migrations is db.Schema {
  steps = [
    // Another app has another id, so neither starts on the other's database.
    db.app_id("bc881fbcd26c4f23"),
    members_sql.create_table,
    session_sql.create_table,
    idempotency_sql.create_table,
    db.step(
      "create_class",
      """
        create table class (
          id bigserial primary key,
          teacher_id text not null references st_member,
          name text not null);
        create index class_by_teacher on class (teacher_id, id)
        """,
    ),
    members_sql.create_reset_table,
    jobs_sql.create_calls_table,
    db.step(
      "add_time_limit",
      "alter table class add column time_limit_ms bigint not null default 3000 check (time_limit_ms > 0)",
    ),
    db.step(
      "create_student",
      """
        create table student (
          id bigserial primary key,
          class_id bigint not null references class on delete cascade,
          name text not null);
        create index student_by_class on student (class_id, id)
        """,
    ),
    api_keys_sql.create_table,
    db.step(
      "create_answer_and_card",
      """
        create table answer (
          student_id bigint not null references student on delete cascade,
          id text not null,
          fact text not null,
          given bigint,
          took_ms bigint not null,
          limit_ms bigint not null,
          day date not null,
          primary key (student_id, id));
        create index answer_by_day on answer (student_id, day);
        create table card (
          student_id bigint not null references student on delete cascade,
          fact text not null,
          due date not null,
          gap bigint not null,
          missed_on date,
          quick_days date[] not null,
          primary key (student_id, fact))
        """,
    ),
    // A row for each key that wasn't added by the admin. Its foreign key refuses to hand a class
    // over while the teacher still has a key to it.
    db.step(
      "create_teacher_key",
      """
        alter table class add unique (id, teacher_id);
        create table teacher_key (
          key_id text primary key references st_key on delete cascade,
          class_id bigint not null,
          teacher_id text not null,
          foreign key (class_id, teacher_id) references class (id, teacher_id));
        create index teacher_key_by_class on teacher_key (class_id)
        """,
    ),
    // A teacher's key that had no row would never be ended.
    db_rules.on_insert(
      "key_is_teachers_or_admins",
      "st_key",
      """
        exists (select 1 from teacher_key where key_id = new.id and teacher_id = new.maker)
          or exists (select 1 from st_member where id = new.maker and role >= 1)
        """,
    ),
    // Older keys get their rows, or else end. An older build can't keep those rows, so it mustn't
    // start.
    db.step(
      "end_former_teachers_keys",
      """
        insert into teacher_key (key_id, class_id, teacher_id)
        select st_key.id, class.id, class.teacher_id
        from st_key join class on holder = 'tenant:device:' || class.id and maker = teacher_id
        where maker not in (select id from st_member where role >= 1);
        delete from st_key
        where not exists (select 1 from teacher_key where key_id = st_key.id)
          and maker not in (select id from st_member where role >= 1)
        """,
    ).block_rollback(),
    db.step(
      "add_class_plan",
      """
        alter table class
          add column topics text[],
          add column families_per_day bigint check (families_per_day between 1 and 66)
        """,
    ),
    db.step(
      "add_student_plan",
      """
        alter table student
          add column topics text[],
          add column families_per_day bigint check (families_per_day between 1 and 66),
          add column time_limit_ms bigint check (time_limit_ms > 0)
        """,
    ),
    // A row with no class is what's left of a deleted student, until erasing.stet gets to it.
    db.step("allow_deleted_student", "alter table student alter column class_id drop not null"),
    db_rules.on_update("deleted_student_stays_deleted", "student", "old.class_id is not null"),
    // A row for each key that an admin added, so that their change of password can end it.
    db.step(
      "create_admin_key",
      """
        create table admin_key (
          key_id text primary key references st_key on delete cascade,
          class_id bigint not null,
          admin_id text not null)
        """,
    ),
    // key_is_teachers_or_admins lets in an admin's key that has no row in admin_key, which came
    // later. Their change of password would miss such a key, so this stricter rule asks for the
    // row. The older one stays, since a step that has run can't be edited. It also still does a
    // job: it refuses a teacher's key that's recorded as an admin's, which a hand-over would miss.
    db_rules.on_insert(
      "key_has_its_adder",
      "st_key",
      """
        exists (select 1 from teacher_key where key_id = new.id and teacher_id = new.maker)
          or exists (select 1 from admin_key where key_id = new.id and admin_id = new.maker)
        """,
    ),
    // An older build can't keep these rows, so it mustn't start.
    db.step(
      "record_admins_keys",
      """
        insert into admin_key (key_id, class_id, admin_id)
        select id, split_part(holder, ':', 3)::bigint, maker from st_key
        where maker in (select id from st_member where role >= 1)
        on conflict do nothing
        """,
    ).block_rollback(),
  ]
}
