#!/usr/bin/env python3
# Throttles the built tool with replies whose bodies never end properly, over http and over https.
import itertools
import os
import re
import socket
import ssl
import subprocess
import tempfile

subprocess.run(
    "openssl req -x509 -newkey rsa:2048 -nodes -keyout key.pem -out cert.pem -subj /CN=historian "
    "-addext subjectAltName=IP:127.0.0.1 -addext basicConstraints=critical,CA:FALSE".split(),
    capture_output=True,
    check=True,
)
tls = ssl.SSLContext(ssl.PROTOCOL_TLS_SERVER)
tls.load_cert_chain("cert.pem", "key.pem")
listener = socket.create_server(("127.0.0.1", int(os.environ["PORT"])))
listener.settimeout(30)


def start_backfill(scheme, state):
    options = "--from 2024-03-01 --to 2024-03-31 --limit 1000 --out out.csv".split()
    url = f"{scheme}://127.0.0.1:{os.environ['PORT']}"
    env = os.environ | {"XDG_STATE_HOME": state, "SSL_CERT_FILE": os.path.abspath("cert.pem")}
    command = [os.environ["PROGRAM"], "--historian", url, *options]
    return subprocess.Popen(command, env=env, text=True, stderr=subprocess.PIPE)


def kill_once_waiting(backfill):
    notice = next((line for line in backfill.stderr if line.startswith("fouling: ")), "")
    backfill.kill()
    backfill.wait()
    waiting = r"fouling: waiting (5[6-9]\d|600)s, because the historian is throttling queries"
    assert re.match(waiting, notice), notice


cases = itertools.product(["http", "https"], ["Content-Length: 100\r\n", ""], [True, False])
for scheme, length, stalls in cases:
    state = tempfile.mkdtemp(dir=os.getcwd())
    first = start_backfill(scheme, state)
    connection, _ = listener.accept()
    if scheme == "https":
        connection = tls.wrap_socket(connection, server_side=True)
    connection.recv(65536)
    connection.sendall(f"HTTP/1.1 429 X\r\nRetry-After: 600\r\n{length}\r\nslow".encode())
    if not stalls:
        connection.close()  # This leaves out TLS's own ending.

    kill_once_waiting(first)
    kill_once_waiting(start_backfill(scheme, state))
    connection.close()
