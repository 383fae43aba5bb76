# A historian on a real socket, for the scripts in this folder.
import http.server
import json
import os
import subprocess
import threading
import time
import urllib.parse

PAGE_SIZE = 25


class Historian(http.server.HTTPServer):
    """Serves `records`, a dict from run id to record, as runs that started a second apart."""

    def __init__(self, records):
        super().__init__(("127.0.0.1", int(os.environ["PORT"])), Handler)
        self.records = records
        self.arrivals = []
        start = 1709280000  # 2024-03-01 at 08:00 UTC
        self.newest_first = [
            {"id": run, "started_at": time.strftime("%Y-%m-%dT%H:%M:%SZ", time.gmtime(start + i))}
            for i, run in enumerate(records)
        ][::-1]
        threading.Thread(target=self.serve_forever, daemon=True).start()

    def handle_error(self, request, address):
        pass  # A backfill that's killed breaks its connection.

    def start_backfill(self, *options, path="", folder="."):
        url = f"http://127.0.0.1:{self.server_port}{path}"
        days = ["--from", "2024-03-01", "--to", "2024-03-31"]
        command = [os.environ["PROGRAM"], "--historian", url, *days, "--out", "out.csv", *options]
        env = os.environ | {"XDG_STATE_HOME": os.path.abspath("state")}
        pipes = {"stdout": subprocess.PIPE, "stderr": subprocess.PIPE}
        return subprocess.Popen(command, cwd=folder, env=env, text=True, **pipes)


class Handler(http.server.BaseHTTPRequestHandler):
    def do_GET(self):
        self.server.arrivals.append(time.monotonic())
        url = urllib.parse.urlsplit(self.path)
        query = dict(urllib.parse.parse_qsl(url.query))
        if url.path == "/runs":
            start = int(query.get("cursor", 0))
            end = start + PAGE_SIZE
            runs = self.server.newest_first
            reply = {"runs": runs[start:end], "next": str(end) if end < len(runs) else None}
        else:
            reply = self.server.records[query["run"]]
        body = json.dumps(reply).encode()
        self.send_response(200)
        self.send_header("Content-Length", str(len(body)))
        self.end_headers()
        self.wfile.write(body)

    def log_message(self, *_):
        pass


def record(pairs, celsius=20, kilopascals=200):
    readings = [{"time_s": seconds, "volume_l": liters} for seconds, liters in pairs]
    return {"temperature_c": celsius, "pressure_kpa": kilopascals, "readings": readings}
