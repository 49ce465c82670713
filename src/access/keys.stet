// The tablets' keys: who added each, how they end, and which class one lets a tablet into.
part of access

// To api_keys_sql a class is one device, which has a key for each tablet.
fn Classroom.device_id(self) -> Text { "{@id}" }

pub fn Teacher.keys(self) -> List<api_keys_sql.Key> {
  api_keys_sql.list_device_keys(@classroom.device_id())
}

// The keys that a class's teacher added, unless that's the admin. A row goes when its key does.
type TeacherKeys {}
TeacherKeys is tables.Shared { name = "teacher_key" }

fn Managing.teacher_keys(self) -> sql.Writable<TeacherKeys, sql.Everyone> {
  TeacherKeys.rows().restrict_to("class_id = {@classroom.id}")
}

// The rest of the keys, which a hand-over leaves alone.
type AdminKeys {}
AdminKeys is tables.Shared { name = "admin_key" }

pub fn Managing.add_key(
  self,
  edit tx: Tx,
  by: SignedIn<Text>,
  name: Str,
  token: NewToken,
  max_keys: Int,
) -> api_keys_sql.Key {
  options = api_keys_sql.Options { sessions: database.accounts.sessions() }
  rights = api_keys_sql.device_key_rights(@classroom.device_id())
  key = api_keys_sql.add(edit tx, by, name, token, options, rights, max_keys)
  if by.role < admin_role {
    tx.must_change("""
      insert into {@teacher_keys()} (key_id, class_id, teacher_id)
      values ({key.id}, {@classroom.id}, {by.id})
      """)
  } else {
    tx.must_change("""
      insert into {AdminKeys.rows()} (key_id, class_id, admin_id)
      values ({key.id}, {@classroom.id}, {by.id})
      """)
  }

  key
}

pub fn Managing.revoke_key(self, edit tx: Tx, id: Str) {
  api_keys_sql.revoke_device_keys(edit tx, @classroom.device_id(), id)
}

// For a hand-over. It returns how many there were, and waits for any answers that they're saving.
pub fn Managing.revoke_teacher_keys(self, edit tx: Tx) -> Int {
  ids = tx.all<Text>("select key_id from {@teacher_keys()}")
  for id in ids { @revoke_key(edit tx, id) }
  ids.size
}

pub fn Managing.revoke_all_keys(self, edit tx: Tx) {
  api_keys_sql.revoke_device_keys(edit tx, @classroom.device_id())
}

// Revokes every key that the caller added, and returns how many there were.
pub fn revoke_own_keys(edit tx: Tx, caller: SignedIn<Text>) -> Int {
  revoke_keys_added_by(edit tx, caller.id, classes_of(caller))
}

// The same, for a teacher whom the admin resets.
pub fn revoke_keys_of(_: Staff<Text>, edit tx: Tx, teacher_id: Str) -> Int {
  revoke_keys_added_by(edit tx, teacher_id, Classes.rows().where("teacher_id = {teacher_id}"))
}

data AddedKey is sql.Row { key_id: Text, class_id: Int }

// `reached` is the classes that the adder reaches. They have keys to no others, since a hand-over
// ends a teacher's. It waits for any answers that the keys are saving.
fn revoke_keys_added_by(
  edit tx: Tx,
  adder_id: Str,
  reached: sql.Writable<Classes, sql.Everyone>,
) -> Int {
  // Keys only change under their class's lock, so none of these can end meanwhile and count twice.
  locked = Map.of(lock_classes(edit tx, reached), class => (class.classroom.id, class))
  keys = tx.all<AddedKey>("""
    select key_id, class_id from {TeacherKeys.rows()} where teacher_id = {adder_id}
    union all select key_id, class_id from {AdminKeys.rows()} where admin_id = {adder_id}
    """)
  for key in keys {
    class = locked.get(key.class_id) else panic("whoever added a key reaches its class")
    class.revoke_key(edit tx, key.key_id)
  }

  keys.size
}

fn classroom_of_device(device_id: Str) -> Classroom {
  Classroom { id: device_id.to_int() else panic("a device's id is its class's") }
}

// A tablet's class comes from its key, and never from the request.
pub fn classroom_of(tablet: SignedIn<Text>) -> Classroom {
  classroom_of_device(api_keys_sql.device_of(tablet))
}

// The same, for a change. Revoking the key then waits until that has been saved.
pub fn lock_classroom_of(edit tx: Tx, tablet: SignedIn<Text>) -> Classroom {
  classroom_of_device(api_keys_sql.lock_device(edit tx, tablet))
}
