#!/usr/bin/env python3
# Disables and enables a reader whose reviews are more than the 64 MiB that the store would
# ordinarily let one change write.
import contextlib, http.client, json, os, subprocess, time, uuid
from concurrent.futures import ThreadPoolExecutor

BOOK_COUNT, THREAD_COUNT = 30_000, 16
PORT, PASSWORD = int(os.environ["PORT"]), "a-long-password"
OPINION = {"stars": 5, "review": "😀" * 600, "is_private": False}


@contextlib.contextmanager
def server_with_new_admin(email):
    settings = dict(os.environ, DATA="data", ADMIN_EMAIL=email, ADMIN_PASSWORD=PASSWORD)
    with open("server.log", "a") as log:
        server = subprocess.Popen([os.environ["PROGRAM"]], env=settings, stderr=log)
    try:
        for _ in range(600):
            with contextlib.suppress(ConnectionRefusedError):
                Client().connection.connect()
                break
            time.sleep(0.1)
        admin = Client()
        admin.call("account/sign_in", email=email, password=PASSWORD)
        yield admin
    finally:
        server.terminate()
        server.wait()


class Client:
    def __init__(self, cookie=""):
        self.connection = http.client.HTTPConnection("127.0.0.1", PORT, timeout=120)
        self.cookie = cookie

    def call(self, export, **arguments):
        headers = {
            "content-type": "application/json",
            "cookie": self.cookie,
            "origin": f"http://127.0.0.1:{PORT}",
            "idempotency-key": str(uuid.uuid4()),
        }
        body = json.dumps(arguments, ensure_ascii=False).encode()
        self.connection.request("POST", f"/_calls/{export}", body, headers)
        reply = self.connection.getresponse()
        text = reply.read()
        assert reply.status == 200, (export, reply.status, text)
        self.cookie = reply.getheader("set-cookie", self.cookie).split(";")[0]
        return json.loads(text)


def add_and_review(cookie, numbers):
    client = Client(cookie)
    for number in numbers:
        book_id = client.call("stock/add", details={"title": f"Book {number}", "author": "A"})
        client.call("ratings/save", book_id=book_id, change={"was": None, "now": OPINION})


with server_with_new_admin("bo@example.com") as bo, ThreadPoolExecutor(THREAD_COUNT) as pool:
    shares = [range(first, BOOK_COUNT, THREAD_COUNT) for first in range(THREAD_COUNT)]
    list(pool.map(lambda numbers: add_and_review(bo.cookie, numbers), shares))

with server_with_new_admin("june@example.com") as june:
    [listed] = june.call("regulars/list")["others"]
    assert listed["rating_count"] == BOOK_COUNT
    board = june.call("reviews/board")

    june.call("people/set_disabled", id=listed["id"], is_disabled=True)
    assert june.call("regulars/list")["others"] == [] and june.call("reviews/board")["posts"] == []

    june.call("people/set_disabled", id=listed["id"], is_disabled=False)
    assert june.call("regulars/list")["others"] == [listed] and june.call("reviews/board") == board
