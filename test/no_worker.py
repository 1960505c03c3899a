#!/usr/bin/env python3
"""Opens the built page on a host that no longer serves the worker's script, as after a lost
connection or a new release, and expects suggestions and a polygon all the same.

A page test can't do this, since its workers never fail to load.
"""
import chromium

refused = []


class HostWithNoWorker(chromium.Host):
    def do_GET(self):
        if "worker" in self.path:
            refused.append(self.path)
            self.send_error(404)
        else:
            super().do_GET()


with chromium.open_site(HostWithNoWorker) as tab:
    move = tab.wait_for(".suggestions .move")
    tab.evaluate("[...document.querySelectorAll('[role=tab]')].find(it => it.textContent == 'Export').click()")
    outcome = tab.wait_for(".outcome")

assert refused, "the page never asked for a worker"
assert move.startswith("Move handle") and outcome.startswith("With 16 corners"), (move, outcome)
