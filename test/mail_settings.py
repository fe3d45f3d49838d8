#!/usr/bin/env python3
# Checks what README.md says about mail on the built server. A scene can't, since tests may always
# print mail, as `stet run` does.
import contextlib, json, os, re, subprocess, tempfile, time, urllib.error, urllib.request


def wait_for(pattern, log):
    deadline = time.monotonic() + 60
    while not (found := re.search(pattern, open(log).read())):
        assert time.monotonic() < deadline, f"no {pattern!r} in:\n{open(log).read()}"
        time.sleep(0.05)
    return found


@contextlib.contextmanager
def server(**settings):
    with tempfile.TemporaryDirectory() as folder, open(f"{folder}/log", "w") as log:
        env = {"PORT": os.environ["PORT"], **settings}
        process = subprocess.Popen([os.environ["PROGRAM"]], cwd=folder, env=env, stdout=log, stderr=log)
        try:
            wait_for(r"ready \d+", log.name)
            yield log.name
        finally:
            process.kill()
            process.wait()


def call(export, **arguments):
    request = urllib.request.Request(
        f"{os.environ['URL']}/_calls/{export}",
        json.dumps(arguments).encode(),
        {"content-type": "application/json"},
    )
    try:
        reply = urllib.request.build_opener(urllib.request.ProxyHandler({})).open(request, timeout=60)
    except urllib.error.HTTPError as refusal:
        return refusal.code, json.load(refusal)["message"]
    return reply.status, json.load(reply)


asha = {"email": "asha@example.com", "password": "a-long-password"}
cant_send = (403, "This site can't send email yet.")

# With no mail settings, or only some, nobody can join. The log says why, and an admin can sign in.
for partial in [{}, {"SMTP": "127.0.0.1:25", "MAIL_FROM": "app@example.com"}]:
    with server(ADMIN_EMAIL="admin@example.com", ADMIN_PASSWORD="a-long-password", **partial) as log:
        assert call("account/join", name="Asha", code=None, **asha) == cant_send
        assert call("reset/send_link", email="admin@example.com") == cant_send
        assert call("account/sign_in", email="admin@example.com", password="a-long-password")[0] == 200
        wait_for("nobody can join, be invited or reset a password", log)

# With SMTP=log, a resident joins with the code that's printed.
with server(SMTP="log") as log:
    assert call("account/join", name="Asha", code=None, **asha)[0] == 200
    code = wait_for(r"mail: +(\w{4}-\w{4}-\w{4})", log)[1]
    assert call("account/join", name="Asha", code=code, **asha)[0] == 200
    assert call("account/sign_in", **asha)[0] == 200
