#!/usr/bin/env python3
# Checks what README.md says about mail on the built server. A scene can't, since tests may always
# print mail, as `stet run` does.
from built_server import Client, server, wait_for


def call(export, **arguments):
    return Client().call(export, **arguments)


asha = {"email": "asha@example.com", "password": "a-long-password"}
cant_send = (403, "This site can't send email yet.")

# With no mail settings, or only some, nobody can join. The log says why, and an admin can sign in.
for partial in [{}, {"SMTP": "127.0.0.1:25", "MAIL_FROM": "app@example.com"}]:
    with server(ADMIN_EMAIL="admin@example.com", ADMIN_PASSWORD="a-long-password", **partial) as log:
        assert call("account/join", name="Asha", code=None, **asha) == cant_send
        assert call("reset/send_link", email="admin@example.com") == cant_send
        assert call("account/sign_in", email="admin@example.com", password="a-long-password")[0] == 200
        wait_for("nobody can join, be invited or reset a password", log)

# With SMTP=log, a resident joins with the code that's printed.
with server(SMTP="log") as log:
    assert call("account/join", name="Asha", code=None, **asha)[0] == 200
    code = wait_for(r"mail: +(\w{4}-\w{4}-\w{4})", log)[1]
    assert call("account/join", name="Asha", code=code, **asha)[0] == 200
    assert call("account/sign_in", **asha)[0] == 200
