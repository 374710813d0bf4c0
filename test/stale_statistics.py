#!/usr/bin/env python3
"""A search has to be quick whatever Postgres last saw of the mail and the hires.

Each round has it look at them in another state, and only then hires 20,000 of a new search's wagons
and records the other 60,000 as mailed. Each step should then take a second or less. One that
compares every wagon with every such row takes from 15 s to minutes.
"""
import time
from datetime import date, timedelta
from urllib.parse import quote

from big_fleet import add_fleet, night, sql
from rig import running

SECONDS = 8
DAY, OTHER_DAY = (str(date.today() + timedelta(days=n)) for n in [30, 10])

# They find the same wagons, but Postgres expects fewer from each than from the last.
FILTERS = ["covered", "covered and depot starts_with 'dep'", "covered and depot contains 'depot' and number contains 'w1'"]


def record_mail(searches, wagons):
    sql(f"""
        with batch as (
          select gen_random_uuid() as id, search.id as search_id, array_agg(number) as numbers
          from search, wagon where {searches} and {wagons} group by search.id, left(number, 4)
        ), mails as (insert into mail (id, search_id, status) select id, search_id, 'sent' from batch)
        insert into mailed_wagon (search_id, mail_id, wagon_id, wagon_number)
        select search_id, id, number, number from batch, unnest(numbers) number""")


def hire(wagons, day):
    sql(f"""
        with batch as (
          select nextval('hire_id_seq') as id, date '{day}' as day, array_agg(number) as numbers
          from wagon where {wagons} group by left(number, 5)
        ), hires as (insert into hire (id, first_day, last_day) select id, day, day from batch)
        insert into hired_wagon select id, unnest(numbers), day, day from batch""")


def no_rows(server, bo):
    pass


def one_row_each(server, bo):
    record_mail(f"search.id = {server.add_search(bo, 'covered')}", "number = 'W100500'")
    hire("number = 'W100500'", OTHER_DAY)


def many_small_searches_and_other_days(server, bo):
    for _ in range(200):
        server.add_search(bo, "covered")
    record_mail("true", "number < 'W100080'")
    hire("number < 'W105000'", OTHER_DAY)


def quickly(server, method, path, token):
    began = time.monotonic()
    reply = server.call(method, path, token=token)
    took = time.monotonic() - began
    assert took < SECONDS, f"{method} {path} took {took:.0f} s"
    return reply


def check_new_search(server, ann):
    id = server.add_search(ann, "covered", free_from=DAY, free_to=DAY)
    pages = [f"/searches/{id}/wagons"] + [
        f"/wagons?filter={quote(filter)}&free_from={DAY}&free_to={DAY}" for filter in FILTERS]

    # Postgres may keep a statement's plan once a connection has run it five times.
    for path in pages * 20:
        server.call("GET", path, token=ann)
    hire("covered and number < 'W125000'", DAY)
    record_mail(f"search.id = {id}", "covered and number >= 'W125000'")

    for path in pages:
        assert quickly(server, "GET", path, ann)["items"][0]["number"] == "W125500"
    night(f"id = {id}", SECONDS)
    assert sql(f"select count(*) from mailed_wagon where search_id = {id}") == "60000"
    assert len(quickly(server, "GET", f"/searches/{id}/mails", ann)["items"]) == 20
    quickly(server, "DELETE", f"/searches/{id}", ann)


def main():
    with running(1) as [server]:
        for table in ["wagon", "search", "mail", "mailed_wagon", "hire", "hired_wagon"]:
            sql(f"alter table {table} set (autovacuum_enabled = false)")
        add_fleet()
        ann, bo = server.add_shipper("ann"), server.add_shipper("bo")

        for fill in [None, no_rows, one_row_each, many_small_searches_and_other_days]:
            if fill:
                fill(server, bo)
                sql("vacuum (full, analyze) search, mail, mailed_wagon, hire, hired_wagon; analyze wagon")
                print(f"analyzed with {fill.__name__}", flush=True)
            check_new_search(server, ann)
            sql("delete from search; delete from hire")


main()
