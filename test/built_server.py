# Runs the built server, and calls it, for the scripts here and in slow/.
import contextlib, http.client, json, os, signal, subprocess, time, uuid

ROW_COUNT, MAX_BYTES = 20_000, 25_000_000
PORT, EMAIL, PASSWORD = int(os.environ["PORT"]), "june@example.com", "a-long-password"


# Yields an admin's client. It ends in a crash by default, which what was saved has to outlast.
@contextlib.contextmanager
def server(folder, email=EMAIL, stop_with=signal.SIGKILL):
    settings = dict(os.environ, DATA=folder, ADMIN_EMAIL=email, ADMIN_PASSWORD=PASSWORD)
    with open("server.log", "a") as log:
        process = subprocess.Popen([os.environ["PROGRAM"]], env=settings, stderr=log)
    try:
        for _ in range(600):
            with contextlib.suppress(ConnectionRefusedError):
                http.client.HTTPConnection("127.0.0.1", PORT).connect()
                break
            time.sleep(0.1)
        admin = Client()
        admin.call("account/sign_in", seconds=60, email=email, password=PASSWORD)
        yield admin
    finally:
        process.send_signal(stop_with)
        process.wait()


class Client:
    def __init__(self, cookie=""):
        self.connection = http.client.HTTPConnection("127.0.0.1", PORT, timeout=120)
        self.cookie = cookie

    def post(self, export, content_type, body, seconds, status=200):
        headers = {
            "content-type": content_type,
            "cookie": self.cookie,
            "origin": f"http://127.0.0.1:{PORT}",
            "idempotency-key": str(uuid.uuid4()),
        }
        start = time.monotonic()
        self.connection.request("POST", f"/_calls/{export}", body, headers)
        reply = self.connection.getresponse()
        text = reply.read()
        took = time.monotonic() - start
        if export not in ["ratings/save", "stock/add"]:  # These are sent by the thousand.
            print(f"{export} took {took:.2f} s")
        assert reply.status == status and took < seconds, (export, reply.status, took, text[:300])
        self.cookie = reply.getheader("set-cookie", self.cookie).split(";")[0]
        return json.loads(text)

    def call(self, export, seconds=2, status=200, **arguments):
        body = json.dumps(arguments, ensure_ascii=False).encode()
        return self.post(export, "application/json", body, seconds, status)

    def send_file(self, export, text, seconds, status=200, **arguments):
        part = "--edge\r\ncontent-disposition: form-data; name="
        body = (
            f'{part}"arguments"\r\n\r\n{json.dumps(dict(arguments, file=1))}\r\n'
            f'{part}"file"; filename="stock.csv"\r\n\r\n{text}\r\n--edge--\r\n'
        ).encode()
        return self.post(export, "multipart/form-data; boundary=edge", body, seconds, status)

    def preview(self, text, seconds=10, status=200):
        return self.send_file("imports/preview", text, seconds, status)

    def import_file(self, text, seconds=10):
        seen = self.preview(text, seconds)
        self.send_file("imports/confirm", text, seconds, fingerprint=seen["fingerprint"])
        return seen

    def rate(self, book_id, stars):
        opinion = {"stars": stars, "review": "", "is_private": False}
        self.call("ratings/save", seconds=10, book_id=book_id, change={"was": None, "now": opinion})

    def by_authors(self):
        cards = self.call("for_you/page")["by_authors"]
        return [(card["offer"]["book"]["title"], card["loved"]["title"]) for card in cards]


def counts(preview):
    added = (preview["new_books"], preview["new_series"], preview["gaining_books"])
    return (*added, len(preview["skipped"]), len(preview["flagged"]))


def isbn(number):
    twelve = f"978{number:09}"
    return twelve + str(-sum(int(d) * (3 if i % 2 else 1) for i, d in enumerate(twelve)) % 10)


def stock_list(row):
    return "title,author,genre,isbn,blurb,series,number\n" + "\n".join(map(row, range(ROW_COUNT)))
