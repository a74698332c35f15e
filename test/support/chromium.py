"""Drives one tab of Chromium, and reads back the PDFs that it prints."""
import base64
import json
import os
import re
import shutil
import subprocess
import time
import zlib

PROGRAM = os.environ.get("CHROME_PATH") or shutil.which("chromium") or shutil.which("google-chrome")


class Tab:
    def __init__(self):
        # Chromium takes commands on descriptor 3, and answers on 4.
        command = (
            'exec "$0" --headless --no-sandbox --no-proxy-server --disable-background-networking'
            ' --user-data-dir=browser --window-size=1280,800 --remote-debugging-pipe 3<&0 4>&1 >/dev/null 2>&1'
        )
        self.process = subprocess.Popen(["sh", "-c", command, PROGRAM], stdin=subprocess.PIPE, stdout=subprocess.PIPE)
        self.session, self.sent, self.unread = {}, 0, b""
        target = self.send("Target.createTarget", url="about:blank")
        self.session = self.send("Target.attachToTarget", flatten=True, **target)

    def close(self):
        self.process.stdin.close()
        self.process.wait()

    def send(self, method, **params):
        self.sent += 1
        message = {"id": self.sent, "method": method, "params": params, **self.session}
        self.process.stdin.write(json.dumps(message).encode() + b"\0")
        self.process.stdin.flush()
        while True:
            while b"\0" not in self.unread:
                more = self.process.stdout.read1()
                assert more, "Chromium has stopped"
                self.unread += more
            line, self.unread = self.unread.split(b"\0", 1)
            reply = json.loads(line)
            if reply.get("id") == self.sent:
                assert "result" in reply, reply
                return reply["result"]

    def run(self, script):
        return self.send("Runtime.evaluate", expression=script, returnByValue=True)["result"].get("value")

    def click_until(self, button, shown):
        """The server draws the page, so a button is there a moment before it works."""
        for _ in range(300):
            self.run(f"document.querySelector({json.dumps(button)})?.click()")
            time.sleep(0.2)
            if self.run(f"document.querySelector({json.dumps(shown)}) !== null"):
                return
        raise SystemExit(f"{button} never opened {shown}")

    def print(self):
        """Does what the browser's own print command does, with no header or footer."""
        return base64.b64decode(self.send("Page.printToPDF")["data"])


def title_of(pdf):
    return re.search(rb"/Title \((.*)\)", pdf)[1].decode()


def pages_of(pdf):
    """All of each page's text, whether or not it can be seen, with its spaces left out."""
    objects = dict(re.findall(rb"(\d+) 0 obj(.*?)\nendobj", pdf, re.S))

    def linked(source, name):
        return objects[re.search(rb"/" + name + rb" (\d+) 0 R", source)[1]]

    def stream(source):
        head, body = source.split(b"stream\n", 1)
        return zlib.decompressobj().decompress(body) if b"/FlateDecode" in head else body

    def letters_of(font):
        letters, table = {}, stream(linked(font, b"ToUnicode")).split(b"endcodespacerange")[1]
        for codes in re.findall(rb"^<(\w+)> <(\w+)>(?: <(\w+)>)?$", table, re.M):
            first, last, text = codes if codes[2] else (codes[0], codes[0], codes[1])
            start = bytes.fromhex(text.decode()).decode("utf-16-be")
            for step in range(int(last, 16) - int(first, 16) + 1):
                letters[int(first, 16) + step] = start[:-1] + chr(ord(start[-1]) + step)
        return letters

    def text_in(source, drawing):
        text, letters = "", {}
        for font, glyphs, group in re.findall(rb"/(F\d+) [\d.]+ Tf|<(\w+)> Tj|/(X\d+) Do", drawing):
            if font:
                letters = letters_of(linked(source, font))
            elif group:
                inner = linked(source, group)
                text += text_in(inner, stream(inner)) if b"/Subtype /Form" in inner else ""
            else:
                text += "".join(letters[int(glyphs[at : at + 4], 16)] for at in range(0, len(glyphs), 4))
        return "".join(text.split())

    pages = [source for source in objects.values() if re.search(rb"/Type /Page\b", source)]
    return [text_in(page, stream(linked(page, b"Contents"))) for page in pages]
