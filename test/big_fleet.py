"""Helpers for the scripts that time the built server with 100,000 wagons. They need psql."""
import os
import subprocess
import time


def sql(statements):
    command = ["psql", "-XAtq", "-v", "ON_ERROR_STOP=1", os.environ["DATABASE_URL"]]
    return subprocess.run(command, input=statements, stdout=subprocess.PIPE, text=True, check=True).stdout.strip()


def add_fleet():
    """80,000 of them are covered. Call it before there's a class."""
    sql("""
        insert into wagon (number, tare_kg, axles, length_mm, covered, depot)
        select 'W' || 100000 + n, 18000 + 7 * n % 8001, 4, 14040, n / 500 % 5 > 0, 'Depot ' || n % 500
        from generate_series(0, 99999) n""")


def wait_for(condition, seconds):
    deadline = time.monotonic() + seconds
    while sql(f"select {condition}") != "t":
        assert time.monotonic() < deadline, f"after {seconds} s, still waiting for: {condition}"
        time.sleep(0.1)


def night(searches, seconds, meanwhile=lambda: None):
    """Runs the night of the searches that meet this condition, and returns how long it took."""
    began = time.monotonic()
    sql(f"update search set due_at = now() where {searches}")
    meanwhile()
    wait_for(f"not exists (select from search where {searches} and due_at < now() + interval '1 hour')", seconds)
    return time.monotonic() - began
