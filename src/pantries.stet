// The team's list of every pantry, and what a coordinator does to it.
import calls { Edit, Seen }
import server/backend { Now, Staff, Tx, User }
import ../share/details { Address, Phone }
import ../share/freshness { Freshness }
import ../share/hours { Hours, in_week_order }
import ./access
import ./call_sheet { SeenDetail }
import ./names { reading_key }
import ./neighborhoods { NamedNeighborhood }
import ./pantry { Pantry, Tracked }
import ./reports
import ./state { State, logs_only }

pub type Profile = pantry.Profile
pub type Visibility = pantry.Visibility

pub data PantrySummary {
  key id: Text,
  name: Text,
  neighborhood: Text,
  visibility: Visibility,
  hours: Freshness,
  address: Freshness,
  phone: Freshness,
}

export query list(user: User, db: State, now: Now) -> List<PantrySummary> {
  access.all_pantries(db, user).map(((id, saved)) => PantrySummary {
    id,
    name: saved.profile.name,
    neighborhood: access.neighborhood_name(db, saved.profile.neighborhood_id),
    visibility: saved.visibility(db.periods, now),
    hours: saved.trust(:hours, db.periods, now).freshness,
    address: saved.trust(:address, db.periods, now).freshness,
    phone: saved.trust(:phone, db.periods, now).freshness,
  })
}

// The details may have come from an old flyer, so they start out unconfirmed.
export mutation add(
  _: Staff,
  edit db: State,
  edit tx: Tx,
  profile: Profile,
  address: Address,
  phone: Phone,
  hours: Hours,
) -> Text {
  claim if succeeds {
    (old db).pantries.row(result) is none
      and db.pantries.differs_only_at((old db).pantries, result)
      and db.pantries.row(result) is some(saved)
      and saved.profile == profile
      and saved.address.value == address
      and saved.phone.value == phone
      and is_permutation(saved.hours.value, hours)
      and not saved.is_retired
  }

  id = tx.new_id()
  check_profile(db, id, profile)
  db.pantries.insert(id, Pantry {
    profile,
    hours: Tracked { value: in_week_order(hours) },
    address: Tracked { value: address },
    phone: Tracked { value: phone },
  })

  id
}

pub data ListedPantry { profile: Profile, is_retired: Bool, are_hours_doubtful: Bool }

export query get(staff: Staff, db: State, id: Text) -> ListedPantry {
  Pantry { profile, hours, is_retired, .. } = access.pantry_to_manage(db, staff, id)
  ListedPantry { profile, is_retired, are_hours_doubtful: hours.standing is :doubtful }
}

// Anyone may see these, but asking as a coordinator keeps others off a form that they can't send.
export query neighborhood_choices(_: Staff, db: State) -> List<NamedNeighborhood> {
  neighborhoods.list(db)
}

export mutation set_profile(
  staff: Staff,
  edit db: State,
  id: Text,
  change: Edit<Profile>,
) -> Profile {
  claim if succeeds and (old db).pantries.row(id) is some(was) {
    db.pantries.row(id) == Pantry { ..was, profile: result }
      and db.pantries.differs_only_at((old db).pantries, id)
  }

  // What's saved is what was typed.
  claim if succeeds and (old db).pantries.row(id) is some(was) {
    result == (change.over(was.profile) catch _ { was.profile })
  }

  saved = access.pantry_to_manage(db, staff, id)
  changed = change.over(saved.profile)
  check_profile(db, id, changed)
  db.pantries.put(id, Pantry { ..saved, profile: changed })
  changed
}

// A pantry that has closed is taken off and not deleted, so that it keeps its history. It may come
// back with other hours, so putting it back marks those as doubtful.
export mutation set_retired(staff: Staff, edit db: State, edit tx: Tx, id: Text, is_retired: Bool) {
  claim succeeds == ((old db).pantries.row(id) is not none)
  claim if succeeds { db.pantries.differs_only_at((old db).pantries, id) }
  claim if succeeds and (old db).pantries.row(id) is some(was) {
    if was.is_retired and not is_retired and was.hours.standing is :confirmed(_) {
      db.pantries.row(id) is some(back)
        and back == Pantry { ..was, is_retired, hours: back.hours }
        and back.hours.value == was.hours.value
        and back.hours.standing is :doubtful
        and logs_only(old db, db, id, tx.user_id, tx.now, :doubted(:hours))
        and reports.answers_only(old db, db, id, :hours)
    } else {
      db.pantries.row(id) == Pantry { ..was, is_retired }
        and identical(db, State { ..old db, pantries: db.pantries })
    }
  }

  saved = access.pantry_to_manage(db, staff, id)
  db.pantries.put(id, Pantry { ..saved, is_retired })
  if saved.is_retired and not is_retired and saved.hours.standing is :confirmed(_) {
    old_hours = SeenDetail { pantry_id: id, detail: :hours, revision: saved.hours.revision() }
    _ = call_sheet.doubt(User.of_staff(staff), edit db, edit tx, Seen.of(old_hours))
  }
}

// A pantry that was listed twice would make its neighborhood look better served than it is.
fn check_profile(db: State, id: Str, profile: Profile) {
  if not db.neighborhoods.has(profile.neighborhood_id) {
    fail calls.invalid("Choose a neighborhood from the list.", field: "neighborhood_id")
  }

  name_key = reading_key(profile.name)
  for row in db.pantries.all_with_key(it => it.neighborhood, profile.neighborhood_id) {
    name = row.value().profile.name
    if row.key() != id and reading_key(name) == name_key {
      fail calls.invalid("That neighborhood already has a pantry called {name}.", field: "name")
    }
  }
}
