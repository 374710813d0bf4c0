// Finds the wagons that a search matches, in SQL, for a list or for a night's mail.
import filters { Filter, Record }
import sql
import time { Date }
import server/db { Page, Tx }
import server/db_query
import ./access { Wagons }
import ./days { Need }
import ./fields { Field, Summary }
import ./fleet
import ./taken

pub data Criteria { filter: Filter, free_from: Date? = none, free_to: Date? = none }

// The page is in order of number. `need` has the days on which its wagons are free.
pub data Found<T> { page: Page<T>, need: Need }

// Fails with 400 if the days are bad, or if the filter names a field that wagons don't have or
// compares values of different kinds.
pub fn list(edit tx: Tx, criteria: Criteria, wanted: db.PageRequest) -> Page<Record> {
  shown = fields.shown(fleet.line_classes(edit tx))
  find(edit tx, access.wagons(), shown, criteria, wanted).page
}

// Each wagon has its payloads on the classes that the filter names, since those are the lines that
// the shipper will use.
pub fn for_mail(
  edit tx: Tx,
  take among: sql.Rows<Wagons>,
  criteria: Criteria,
  wanted: db.PageRequest,
) -> Found<Summary> {
  // Each wagon that was found is passed on, with the days for which it was picked.
  claim if succeeds {
    any find(_, _, _, _, _) returned found {
      result.need == found.need
        and result.page.next == found.page.next
        and any fields.classes_named(_) returned named {
          result.page.items == found.page.items.map(record => fields.summarize(record, named))
        }
    }
  }

  needed = fields.for_summary(fleet.line_classes(edit tx))
  Found { page, need } = find(edit tx, among, needed, criteria, wanted)
  classes = fields.classes_named(criteria.filter)
  items = page.items.map(record => fields.summarize(record, classes))
  Found { page: Page { items, next: page.next }, need }
}

// Fails with 400 unless the filter can be run. It's tried on no rows, so that the database sees its
// values too.
pub fn validate(edit tx: Tx, filter: Filter) {
  shown = fields.shown(fleet.line_classes(edit tx))
  no_wagons = access.wagons().where("false")
  _ = run_filter(edit tx, no_wagons, shown, filter, db.PageRequest { limit: 1 })
}

fn find(
  edit tx: Tx,
  take among: sql.Rows<Wagons>,
  columns: List<Field>,
  criteria: Criteria,
  wanted: db.PageRequest,
) -> Found<Record> {
  // The days that are returned are those for which the wagons were picked.
  claim if succeeds {
    any taken.only_free(_, needed) returned free {
      needed == result.need and any run_filter(_, searched, _, _, _) returned matches {
        identical(searched, free) and identical(matches, result.page)
      }
    }
  }

  need = days.need_today(edit tx, days.of_search(criteria.free_from, criteria.free_to))
  if need is :free_on(_) { taken.plan_for_many_hires(edit tx) }
  page = run_filter(edit tx, taken.only_free(among, need), columns, criteria.filter, wanted)
  Found { page, need }
}

fn run_filter(
  edit tx: Tx,
  wagons: sql.Rows<Wagons>,
  columns: List<Field>,
  filter: Filter,
  wanted: db.PageRequest,
) -> Page<Record> {
  query = db_query.build("wagons", filter, [], _ => {
    db_query.table(wagons, columns, rule: filters.everything(), key: ["number"])
  })

  query.record_page_in(edit tx, wanted)
}
