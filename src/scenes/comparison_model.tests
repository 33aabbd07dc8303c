// Checks how tables are compared with releases, against a reader and against a plain model.
import json
import server/scenarios { Reply }
import /src/groups { Cell }
import /src/submission { NearRelease }
import ./helpers/calls { accepting, sign_as_officer, sign_as_steward }
import ./helpers/figures { Attribute, Bit, Draft, Figure, Headcount, students_of_each_kind }
import ./helpers/office { with_cast }
import ./helpers/reading { is_outdated, near_ids, near_releases_in }
import ./helpers/samples { dataset_of }

// Whether taking `part` from `whole` leaves a small group, or one of them is the other's hidden
// count.
fn exposes_by_subtracting(whole: Figure, part: Figure) -> Bool {
  if part.students.is_empty() or not whole.students.has_all(part.students) { return false }
  match (whole.shown, part.shown) {
    (some(more), some(fewer)) => 1 <= more - fewer <= 4
    (none, none) => false
    else => whole.students == part.students
  }
}

// This plays a reader who has two tables, and knows whom each of their counts is about.
test "a table is near a release if the two expose a small or a hidden count" (
  headcounts: [Headcount; 8],
  first: Draft,
) with scenarios {
  set_time_limit(5m)
  students = students_of_each_kind(headcounts)
  with_cast(office => {
    cast = office.with_dataset(dataset_of(["a", "b", "c"], students))
    earlier = first.figures(students, cast.draft(first.body()).release().review)
    for (rows, columns, filtered) in [
      (Attribute.a, Attribute.b, Attribute.c),
      (:b, :c, :a),
      (:c, :a, :b),
    ] {
      for only in [none, some((filtered, Bit(0))), some((rows, Bit(1)))] {
        second = Draft { rows, columns, only }
        reply = cast.draft(second.body()).review
        later = second.figures(students, reply)
        if earlier.any(
          a => later.any(b => exposes_by_subtracting(a, b) or exposes_by_subtracting(b, a))
        ) {
          expect reply.int_at("near_releases.size") == 1
        }
      }
    }
  })
}

// The rest is the plain model, which follows the words of the rules and compares every pair of
// counts.
data Release { table: Text, figures: List<Figure> }

fn Figure.is_public(self, releases: [Release]) -> Bool {
  not @students.is_empty() and releases.any(release => {
    release.figures.any(it => it.shown is not none and it.students == @students)
  })
}

fn Figure.apart_from(self, other: Figure) -> Int {
  @students.difference(other.students).size + other.students.difference(@students).size
}

// Whether this count, when shown, leaves a small group beside `other`, or shows what that hides.
fn Figure.exposes(self, other: Figure) -> Bool {
  @students.has_any(other.students) and match other.shown {
    some(count) => count != @students.size and @apart_from(other) < 5
    none => @students == other.students
  }
}

// Whether `other` is shown, and taking one of the two from the other leaves a count that `table`
// hides.
fn Figure.leaves_hidden(self, other: Figure, table: [Figure]) -> Bool {
  other.shown is not none and [(self, other), (other, self)].any(((whole, part)) => {
    rest = whole.students.difference(part.students)
    whole.students.has_all(part.students)
      and not part.students.is_empty()
      and not rest.is_empty()
      and table.any(it => it.shown is none and it.students == rest)
  })
}

fn Figure.is_telling(self, releases: [Release]) -> Bool {
  not @is_public(releases) and releases.any(release => {
    release.figures.any(it => @exposes(it) or @leaves_hidden(it, release.figures))
  })
}

fn giveaways_among(figures: [Figure], releases: [Release]) -> List<Cell> {
  figures
    .filter(it => if it.shown is none { it.is_public(releases) } else { it.is_telling(releases) })
    .map(it => it.cell)
}

// Returns every entry that a review may have for this release, which is none if it isn't near.
fn Release.entries_for(self, figures: [Figure]) -> List<NearRelease> {
  apart = figures[figures.size - 1].apart_from(@figures[@figures.size - 1])
  if apart < 5 { return [NearRelease { table: @table, differs_by: apart }] }

  both = @figures + figures
  figures.flat_map(own => {
    @figures
      .filter(it => if own.shown is none {
        it.shown is not none and it.exposes(own)
      } else {
        own.exposes(it) or own.leaves_hidden(it, both)
      })
      .map(it => NearRelease { table: @table, differs_by: own.apart_from(it), cell: own.cell })
  })
}

fn check_near_releases(review: Reply, figures: [Figure], releases: [Release]) {
  near = near_releases_in(review)
  allowed = releases.map(it => it.entries_for(figures)).filter(it => not it.is_empty())
  expect near.size == allowed.size
  for at, entry in near { expect allowed[at].has(entry) }
}

// The first two drafts are submitted together, and so are the last two. So the second of each pair
// may be outdated by the time that it's signed.
test "near releases, giveaways and outdated protection agree with a plain model" (
  headcounts: [Headcount; 8],
  drafts: [Draft; 4],
) with scenarios {
  set_time_limit(5m)
  students = students_of_each_kind(headcounts)
  with_cast(office => {
    cast = office.with_dataset(dataset_of(["a", "b", "c"], students))
    var released = List<Release>()
    for pair in drafts.chunks(2) {
      (reviews, on_submission) = (pair.map(it => cast.draft(it.body()).review), copy released)
      for at, draft in pair {
        (table, figures) = (reviews[at].text_at("id"), draft.figures(students, reviews[at]))
        (listed, now) =
          (giveaways_among(figures, on_submission), giveaways_among(figures, released))
        expect reviews[at].json_at("giveaways") == json.encode(listed)
        expect figures.all(it => it.shown is none or it.shown == it.students.size)

        signed = sign_as_steward(cast.steward, table)
        expect signed.json_at("giveaways") == json.encode(now)
        check_near_releases(signed, figures, released)
        reply = sign_as_officer(cast.officer, table, accepting(near_ids(signed)))
        if draft.protect and not now.all(it => listed.has(it)) {
          expect is_outdated(reply)
          continue
        }

        expect reply.status() == 200
        expect not draft.protect
          or figures.all(it => it.shown is none or not it.is_telling(released))
        released.push(Release { table, figures })
      }
    }
  })
}
