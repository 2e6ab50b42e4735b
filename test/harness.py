"""What the scripts in this folder share. It has no #! line, so it isn't run as a test."""
import contextlib, http.client, json, os, pathlib, shutil, subprocess, tempfile, time, uuid

PASSWORD = "a-long-test-password"  # Everyone has this one, in the saved books too.


class Client:
    """Calls the server as the page would, for the person whose address begins with `mailbox`."""

    def __init__(self, mailbox):
        self.connection = new_connection()
        self.cookie = ""
        self.call("account/sign_in", email=f"{mailbox}@example.com", password=PASSWORD)

    def call(self, export, **arguments):
        headers = {
            "content-type": "application/json",
            "origin": os.environ["URL"].rstrip("/"),
            "cookie": self.cookie,
            "idempotency-key": str(uuid.uuid4()),
        }
        self.connection.request("POST", f"/_calls/{export}", json.dumps(arguments), headers)
        reply = self.connection.getresponse()
        body = reply.read()
        assert reply.status == 200, (export, reply.status, body)
        if cookies := reply.headers.get_all("set-cookie"):
            self.cookie = "; ".join(cookie.split(";")[0] for cookie in cookies)
        return json.loads(body)

    def timed_call(self, export, **arguments):
        start = time.monotonic()
        result = self.call(export, **arguments)
        print(f"{export} took {time.monotonic() - start:.3f} s")
        return result

    def add_circumstance(self, name):
        return self.call("circumstances/add", wording=dict(name=name, meaning="", theme="setting"))

    def record_project(self, seen_list, name, summary, circumstance_ids):
        facts = dict(name=name, country="Malawi", sector="water", finished_in=2020,
                     summary=summary, circumstance_ids=circumstance_ids)
        return self.call("projects/record", seen=seen_list, facts=facts)

    def write_lesson(self, claim):
        return self.call("lessons/write", statement=dict(claim=claim, sector="water", reasoning=""))

    def cite_project(self, lesson, claim, project, stance, note):
        self.call("citations/cite", seen=dict(lesson_id=lesson, claim=claim), project_id=project,
                  seen_project=self.call("projects/profile", id=project),
                  finding=dict(stance=stance, note=note))

    def answer_risk(self, plan, risk, text):
        self.call("answers/save", seen=risk["basis"], plan_id=plan,
                  lesson_id=risk["advice"]["lesson"]["id"], change=dict(was=None, now=text))


def new_connection():
    return http.client.HTTPConnection("127.0.0.1", int(os.environ["PORT"]))


def wait_for_server():
    with contextlib.closing(new_connection()) as connection:
        for _ in range(300):
            try:
                return connection.connect()
            except ConnectionRefusedError:
                time.sleep(0.1)
    raise SystemExit("The server didn't start.")


@contextlib.contextmanager
def running_server(**more_settings):
    """Runs the built server, whose admin is Client("admin")."""
    settings = dict(os.environ, ADMIN_EMAIL="admin@example.com", ADMIN_PASSWORD=PASSWORD,
                    **more_settings)
    with open("server.log", "w") as log:
        server = subprocess.Popen([os.environ["PROGRAM"]], env=settings, stdout=log, stderr=log)
        try:
            wait_for_server()
            yield
        finally:
            server.terminate()
            server.wait()


@contextlib.contextmanager
def running_saved_book(archive):
    """Runs the built server on the data in one of this folder's archives."""
    with tempfile.TemporaryDirectory() as folder:
        shutil.unpack_archive(pathlib.Path(__file__).with_name(archive), folder)
        with running_server(DATA=folder):
            yield
