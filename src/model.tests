// Plays generated steps on the real server and on a plain model that's written from NOTES.md, and
// compares what they say after each one. The proofs are each about one call, and this is about how
// the calls fit together.
import calls { Edit, Seen }
import time { Date }
import server/scenarios { TestClient, anonymous, kill, start, wait }
import ../share/details { Detail, Value }
import ../share/freshness { TrustPeriods }
import ../share/hours { Session, Weekday }
import ../share/sample_dates { at, closing, on, one_off, opening }
import ../share/special_dates { Closing, SpecialDate }
import ./call_list
import ./call_sheet { SeenDetail }
import ./directory
import ./history { Event }
import ./main { play }
import ./pantries { Profile }
import ./pantry { PantryName }
import ./reports
import ./steps {
  add_pantry, add_special, joined, look, neighborhood_id, remove_special, set_policy, signed_in,
}

type Name = abbey | bethel | canal
type Place = east | west
type Days = Int where 1 <= it <= 3

// A special date, in days from today. One-off hours are from 16:00 to 18:00.
type Ahead = Int where -2 <= it <= 7
type Plan = closing(from: Ahead, more_days: Extra) | one_off(Ahead)
type Extra = Int where 0 <= it <= 9

// With `is_behind`, the volunteer goes by a sheet that they opened at the last `open_sheets`.
type Step =
  | confirm(Name, Detail, is_behind: Bool)
  | correct(Name, Detail, is_behind: Bool)
  | doubt(Name, Detail, is_behind: Bool)
  | add_special(Name, Plan, is_behind: Bool)
  | remove_special(Name, is_behind: Bool)
  | no_answer(Name)
  | open_sheets
  | report(Name, Detail)
  | take_off_or_put_back(Name)
  | move(Name)
  | set_periods(hours: Days, address: Days, phone: Days)
  | wait_eight_hours(times: Days)
  | wait_an_hour
  | restart

type Steps = List<Step> where it.size <= 24

// ## The model

// A time is the whole hours that have been waited, and then the number of the step.
type Time = (Int, Int)

// Each detail has two values, and a correction goes from one to the other.
data ModelDetail {
  is_second: Bool = false,
  confirmed: Time?,
  is_reported: Bool = false,
  has_changed: Bool = false,
}

data ModelPantry {
  name: Name,
  place: Place,
  details: List<ModelDetail>,
  is_retired: Bool = false,
  special_dates: List<SpecialDate> = [],  // in the order that they were added
  history: List<Event> = [],
  unanswered: Time? = none,  // its latest "No answer", unless someone has got through since
}

data Model { pantries: List<ModelPantry>, days: List<Int> = [30, 180, 90], hour: Int = 0 }

fn value_for(detail: Detail, is_second: Bool) -> Value {
  match detail {
    :hours => :hours([opening(if is_second { :friday } else { :monday }, "09:00", "12:00")])
    :address => :address(if is_second { "9 Elm St" } else { "12 Mill St" })
    :phone => :phone(if is_second { "555-0199" } else { "555-0100" })
  }
}

// Whether a detail has been confirmed, and less than this many thirds of its period have gone by.
fn Model.is_within(self, thirds: Int, pantry: ModelPantry, detail: Detail) -> Bool {
  (hour, _) = pantry.details[Int(detail)].confirmed else return false
  @hour - hour < @days[Int(detail)] * 8 * thirds
}

fn Model.is_shown(self, pantry: ModelPantry) -> Bool {
  not pantry.is_retired and @is_within(3, pantry, :hours) and @is_within(3, pantry, :address)
}

// The steps start on Monday, March 1 at 9:00.
fn Model.date(self, days_ahead: Int = 0) -> Date {
  on("03-01").plus_days((@hour + 9) / 24 + days_ahead) else never
}

fn Model.special_for(self, plan: Plan) -> SpecialDate {
  match plan {
    :closing(from, more_days) => :closing(Closing {
      first: @date(days_ahead: from),
      last: @date(days_ahead: from + more_days),
    })
    :one_off(ahead) =>
      :one_off(Session { date: @date(days_ahead: ahead), opens: at("16:00"), closes: at("18:00") })
  }
}

fn days_of(special: SpecialDate) -> List<Date> {
  match special {
    :closing(closing) => closing.first.through(closing.last)
    :one_off(session) => [session.date]
  }
}

fn Model.not_over(self, special_dates: [SpecialDate]) -> List<SpecialDate> {
  special_dates.filter(it => days_of(it).any(date => date >= @date()))
}

fn ModelPantry.is_closed(self, date: Date) -> Bool {
  @special_dates.any(it => it is :closing(_) and days_of(it).has(date))
}

fn ModelPantry.usual_day(self) -> Weekday {
  if @details[0].is_second { :friday } else { :monday }
}

fn weekday(date: Date) -> Weekday { Weekday.all[time.days_between(on("03-01"), date) % 7] }

// The date and the starting hour of each opening that hasn't ended, in the next four weeks.
fn Model.openings(self, pantry: ModelPantry) -> List<(Date, Int)> {
  var openings = List<(Date, Int)>()
  for date in @date().through(@date(days_ahead: 28)) {
    is_one_off = pantry.special_dates.any(it => it is :one_off(_) and days_of(it).has(date))
    if pantry.is_closed(date) or not (is_one_off or weekday(date) == pantry.usual_day()) {
      continue
    }

    (opens, closes) = if is_one_off { (16, 18) } else { (9, 12) }
    if date > @date() or (@hour + 9) % 24 < closes { openings.push((date, opens)) }
  }

  openings
}

fn Model.search(self, place: Place?, day: Weekday?, date: Date? = none) -> (List<Card>, Int) {
  nearby = @pantries.filter(it => not it.is_retired and (place is none or place == it.place))
  cards = nearby.filter(it => @is_shown(it)).filter_map(it => {
    (next_date, opens) = try @openings(it).first_where(((on_date, _)) => {
      (day is none or day == weekday(on_date)) and (date is none or date == on_date)
    })

    some(Card {
      name: it.name.name,
      lines: Detail.all
        .filter(detail => @is_within(3, it, detail))
        .map(
          detail => (
            value_for(detail, it.details[Int(detail)].is_second),
            not @is_within(2, it, detail),
          )
        ),
      opens: if (next_date, opens) <= (@date(), (@hour + 9) % 24) {
        none
      } else {
        (next_date, opens)
      },
      special_dates: @not_over(it.special_dates)
        .filter(special => special is :closing(_) or not it.is_closed(days_of(special)[0]))
        .sorted_by(special => (days_of(special)[0], days_of(special).size)),
    })
  })

  (cards, nearby.count(it => not @is_shown(it)))
}

fn Model.call_list(self) -> List<CallRow> {
  @pantries.filter(it => not it.is_retired).sorted_by(it => @place_on_list(it)).map(it => CallRow {
    name: it.name.name,
    group: @place_on_list(it).0,
    wait_ends_at_hour: @wait_end(it)?.0,
    questions: Detail.all.filter(detail => not @is_within(2, it, detail)),
    reported: Detail.all.filter(detail => it.details[Int(detail)].is_reported),
    closed_through: if it.is_closed(@date()) {
      @date(days_ahead: @days_closed(it) - 1)
    } else {
      none
    },
  })
}

fn Model.needs_call(self, pantry: ModelPantry) -> Bool {
  pantry.details.any(it => it.is_reported)
    or Detail.all.any(detail => not @is_within(2, pantry, detail))
}

fn Model.wait_end(self, pantry: ModelPantry) -> Time? {
  (hour, step) = try pantry.unanswered
  if @needs_call(pantry) and @hour - hour < 2 { (hour + 2, step) } else { none }
}

// Its group, then the end of its wait, and then its usual place.
fn Model.place_on_list(self, pantry: ModelPantry) -> (Int, Time, (Int, Bool, Time)) {
  usual = @urgency(pantry)
  end = @wait_end(pantry) else return (usual.0, (0, 0), usual)
  (if usual.0 == 0 { 0 } else { 6 }, end, usual)
}

// How many days in a row it's closed, starting with today.
fn Model.days_closed(self, pantry: ModelPantry) -> Int {
  @date().through(@date(days_ahead: 28)).find_where(date => not pantry.is_closed(date)) else never
}

fn Model.urgency(self, pantry: ModelPantry) -> (Int, Bool, Time) {
  shown_here = @pantries.filter(it => {
    it.place == pantry.place and @is_shown(it) and (it.name == pantry.name or @days_closed(it) < 7)
  })

  neighbors = shown_here.count(it => it.name != pantry.name)
  (is_shown, is_reported) = (@is_shown(pantry), pantry.details.any(it => it.is_reported))
  needs_call = @needs_call(pantry)
  are_all_aging =
    shown_here.all(it => not @is_within(2, it, :hours) or not @is_within(2, it, :address))
  groups = [
    needs_call and is_shown and neighbors == 0,
    not is_shown and neighbors == 0,
    is_shown and is_reported,
    is_shown and shown_here.size >= 2 and are_all_aging,
    not is_shown,
    needs_call,
    false,  // "Try again later" is no pantry's usual group.
    true,
  ]

  deadline = min(@deadline(pantry, :hours), @deadline(pantry, :address))
  (groups.find(true) else never, not (is_shown and neighbors == 0), deadline)
}

fn Model.deadline(self, pantry: ModelPantry, detail: Detail) -> Time {
  (hour, step) = pantry.details[Int(detail)].confirmed else return (0, 0)
  (hour + 24 * @days[Int(detail)], step)
}

// A step removes the pantry's newest special date, or else tries one that it doesn't have.
fn Model.special_in(self, step: Step) -> SpecialDate {
  match step {
    :add_special(_, plan, _) => @special_for(plan)
    :remove_special(name, _) =>
      @pantries[Int(name)].special_dates.last() else @special_for(:one_off(0))
    else => never
  }
}

// Returns whether the step is accepted.
fn Model.apply(edit self, step: Step, number: Int) -> Bool {
  match step {
    :confirm(name, detail, is_behind)
        | :correct(name, detail, is_behind)
        | :doubt(name, detail, is_behind) => {
      now = (@hour, number)
      edit pantry = @pantries[Int(name)]
      was = copy pantry.details[Int(detail)]
      if pantry.is_retired or (is_behind and was.has_changed) { return false }
      is_second = was.is_second != (step is :correct(_, _, _))
      pantry.details[Int(detail)] = ModelDetail {
        is_second,
        confirmed: if step is :doubt(_, _, _) { none } else { now },
        has_changed: was.has_changed or step is not :confirm(_, _, _),
      }

      if step is not :doubt(_, _, _) { pantry.unanswered = none }
      pantry.history.push(match step {
        :confirm(_, _, _) => :confirmed(detail)
        :doubt(_, _, _) => :doubted(detail)
        else => :corrected(value_for(detail, was.is_second), value_for(detail, is_second))
      })
    }
    :add_special(name, _, is_behind) | :remove_special(name, is_behind) => {
      (special, is_added) = (@special_in(step), step is :add_special(_, _, _))
      is_over = @not_over([special]).is_empty()
      is_full = @not_over(@pantries[Int(name)].special_dates).size == 20
      edit pantry = @pantries[Int(name)]
      if pantry.is_retired or (is_behind and pantry.details[0].has_changed) { return false }
      if is_over or (is_added and is_full) or is_added == pantry.special_dates.has(special) {
        return false
      }

      if is_added {
        pantry.special_dates.push(special)
      } else {
        pantry.special_dates.retain(it => it != special)
      }

      pantry.details[0].has_changed = true
      pantry.history.push(if is_added { :added(special) } else { :removed(special) })
    }
    :no_answer(name) => {
      @pantries[Int(name)].unanswered = (@hour, number)
      @pantries[Int(name)].history.push(:no_answer)
    }
    :open_sheets => for edit pantry in @pantries {
      for edit detail in pantry.details { detail.has_changed = false }
    }
    :report(name, detail) => {
      if not @is_shown(@pantries[Int(name)]) { return false }
      @pantries[Int(name)].details[Int(detail)].is_reported = true
    }
    :take_off_or_put_back(name) => {
      was = copy @pantries[Int(name)]
      @pantries[Int(name)].is_retired = not was.is_retired
      if was.is_retired and was.details[Int(Detail.hours)].confirmed is not none {
        return @apply(:doubt(name, :hours, false), number)
      }
    }
    :move(name) => @pantries[Int(name)].place = if @pantries[Int(name)].place is :east {
      :west
    } else {
      :east
    }
    :set_periods(hours, address, phone) => @days = [hours, address, phone]
    :wait_eight_hours(times) => @hour += 8 * times
    :wait_an_hour => @hour += 1
    :restart => {}
  }

  true
}

// ## The server

// Each line is a value, and whether it has a caution. `opens` is none while it's open.
data Card {
  name: Text,
  lines: List<(Value, Bool)>,
  opens: (Date, Int)?,
  special_dates: List<SpecialDate>,
}

data CallRow {
  name: Text,
  group: Int,
  wait_ends_at_hour: Int?,
  questions: List<Detail>,
  reported: List<Detail>,
  closed_through: Date?,
}

data Site {
  admin: TestClient,
  ann: TestClient,
  ids: List<Text>,
  place_ids: List<Text>,
  sheets: List<List<Seen<SeenDetail>>> = [],
}

fn Site.search(self, place: Place?, day: Weekday?, date: Date? = none) -> (List<Card>, Int) {
  found = anonymous()
    .send(Server.directory.search(place.map(it => copy @place_ids[Int(it)]), day, date: date))
  cards = found.listings.map(it => {
    var lines: List<(Value, Bool)> = [
      (:hours(it.hours.value), it.hours.is_aging),
      (:address(it.address.value), it.address.is_aging),
    ]
    if it.phone is some(phone) { lines.push((:phone(phone.value), phone.is_aging)) }
    opens: (Date, Int)? = match (it.status else never).door {
      :open(_) => none
      :opens(session, _) => (session.date, Int(session.opens.hour))
    }

    Card { name: it.name, lines, opens, special_dates: it.special_dates }
  })

  (cards.sorted_by(it => it.name[..]), found.hidden_count)
}

fn Site.call_list(self) -> List<CallRow> {
  @ann.send(Server.call_list.get()).map(it => CallRow {
    name: it.name,
    group: Int(it.reason),
    wait_ends_at_hour: it.waits_until.map(
      end => (end - on("03-01").at(at("09:00"))).ms() / 1h.ms()
    ),
    questions: it.questions.map(question => question.detail),
    reported: it.reported.sorted_by(detail => Int(detail)),
    closed_through: it.closed_through,
  })
}

fn Site.seen(self, name: Name, detail: Detail, is_behind: Bool) -> Seen<SeenDetail> {
  if is_behind { @sheets[Int(name)][Int(detail)] } else { look(@ann, @ids[Int(name)], detail) }
}

// `model` is as it was before the step. This fails if the server refuses.
fn Site.apply(edit self, step: Step, model: Model) {
  match step {
    :confirm(name, detail, is_behind) =>
      @ann.send(Server.call_sheet.confirm(@seen(name, detail, is_behind)))
    :correct(name, detail, is_behind) => {
      value = value_for(detail, not model.pantries[Int(name)].details[Int(detail)].is_second)
      _ = @ann.send(Server.call_sheet.correct(@seen(name, detail, is_behind), value))
    }
    :doubt(name, detail, is_behind) =>
      _ = @ann.send(Server.call_sheet.doubt(@seen(name, detail, is_behind)))
    :add_special(name, _, is_behind) => _ = @ann.send(
      Server.call_sheet.add_special_date(@seen(name, :hours, is_behind), model.special_in(step))
    )
    :remove_special(name, is_behind) => _ = @ann.send(
      Server.call_sheet.remove_special_date(@seen(name, :hours, is_behind), model.special_in(step))
    )
    :no_answer(name) => @ann.send(Server.call_sheet.log_no_answer(@ids[Int(name)]))
    :open_sheets => @sheets = @ids.map(id => Detail.all.map(detail => look(@ann, id, detail)))
    :report(name, detail) => anonymous().send(Server.reports.add(@ids[Int(name)], detail))
    :take_off_or_put_back(name) => @admin.send(
      Server.pantries.set_retired(@ids[Int(name)], not model.pantries[Int(name)].is_retired)
    )
    :move(name) => {
      was = @admin.send(Server.pantries.get(@ids[Int(name)])).profile
      moved = Profile {
        ..was,
        neighborhood_id: @place_ids[1 - Int(model.pantries[Int(name)].place)],
      }

      _ = @admin.send(Server.pantries.set_profile(@ids[Int(name)], Edit.of(was, moved)))
    }
    :set_periods(hours, address, phone) =>
      set_policy(@admin, "UTC", TrustPeriods { hours, address, phone })
    :wait_eight_hours(times) => wait(8h * times)
    :wait_an_hour => wait(1h)
    :restart => {
      kill()
      start([])
    }
  }
}

// ## The comparison

// Generated steps would seldom get a pantry shown, so they start from a town where all three are.
fn opening_steps() -> List<Step> {
  first: List<Step> = [:set_periods(1, 2, 1), :open_sheets]
  first + Name.all.flat_map(name => Detail.all.map(detail => Step.confirm(name, detail, false)))
}

fn compare(steps: [Step]) {
  play(() => {
    (admin, places) = (signed_in("admin"), [Place.east, :east, :west])
    ids = Name.all.map(
      name => add_pantry(admin, PantryName.of(name.name) else never, places[Int(name)].name)
    )
    var site = Site {
      admin,
      ann: joined("ann"),
      ids,
      place_ids: Place.all.map(it => neighborhood_id(admin, it.name)),
    }

    var model = Model {
      pantries: Name.all.map(name => ModelPantry {
        name,
        place: places[Int(name)],
        details: List.filled(3, ModelDetail { confirmed: none }),
      }),
    }

    opening = opening_steps()
    for number, step in opening + steps {
      is_accepted = {
        site.apply(step, model)
        true
      } catch _ {
        false
      }

      expect is_accepted == model.apply(step, number)
      if number + 1 < opening.size { continue }

      expect site.call_list() == model.call_list()
      expect site.search(none, none) == model.search(none, none)
      expect site.search(:east, :monday) == model.search(:east, :monday)
      expect site.search(:west, :friday) == model.search(:west, :friday)
      for date in [model.date(days_ahead: -1), model.date(), on("03-05"), on("03-08")] {
        expect site.search(none, none, date: date) == model.search(none, none, date: date)
      }
    }

    for pantry in model.pantries {
      history = site.ann.send(Server.call_sheet.get(site.ids[Int(pantry.name)])).history
      expect history.reversed().map(it => it.event) == pantry.history
    }
  })
}

test "the server agrees with a plain model" (steps: Steps) with scenarios {
  set_time_limit(5m)
  compare(steps)
}

test "they agree on a pantry's whole life, which passes through every usual group of the call list"
    with scenarios {
  compare([
    :report(:abbey, :phone),
    :wait_eight_hours(2),
    :correct(:abbey, :hours, false),
    :correct(:abbey, :hours, false),
    :confirm(:abbey, :hours, true),
    :confirm(:abbey, :phone, true),
    :wait_eight_hours(1),
    :report(:canal, :hours),
    :restart,
    :move(:abbey),
    :set_periods(3, 3, 1),
    :doubt(:canal, :address, true),
    :take_off_or_put_back(:abbey),
    :confirm(:abbey, :address, false),
    :correct(:canal, :hours, false),
    :open_sheets,
    :confirm(:canal, :address, true),
    :take_off_or_put_back(:abbey),
  ])
}

test "they agree on special dates that overlap, cancel each other and run out" with scenarios {
  compare([
    :set_periods(3, 3, 1),
    :add_special(:abbey, :one_off(0), false),
    :add_special(:abbey, :one_off(4), true),
    :add_special(:abbey, :one_off(4), false),
    :add_special(:bethel, :closing(-1, 5), false),
    :add_special(:bethel, :closing(5, 2), false),
    :wait_eight_hours(1),
    :add_special(:abbey, :closing(0, 9), false),
    :wait_eight_hours(1),
    :remove_special(:abbey, false),
    :take_off_or_put_back(:bethel),
    :remove_special(:bethel, false),
    :take_off_or_put_back(:bethel),
    :correct(:bethel, :hours, false),
    :wait_eight_hours(3),
    :add_special(:abbey, :closing(-2, 1), false),
    :add_special(:abbey, :one_off(5), false),
    :wait_eight_hours(1),
  ])
}

test "they agree on waits that start late, start again, end early and run out" with scenarios {
  compare([
    :no_answer(:bethel),
    :no_answer(:canal),
    :report(:canal, :phone),
    :doubt(:bethel, :hours, false),
    :wait_an_hour,
    :report(:abbey, :hours),
    :no_answer(:abbey),
    :no_answer(:canal),
    :confirm(:bethel, :hours, true),
    :restart,
    :wait_an_hour,
    :take_off_or_put_back(:abbey),
    :take_off_or_put_back(:abbey),
    :no_answer(:bethel),
    :correct(:abbey, :address, false),
    :wait_an_hour,
    :move(:bethel),
    :wait_an_hour,
  ])
}
