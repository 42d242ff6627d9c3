#!/usr/bin/env python3
# Plays pictures in a browser that has no GPU. A frame of a long walk takes only a few times the work
# of a short one's. Work is the CPU time of the page's own thread, since the number of frames depends
# on the machine, and on what else it's doing.
import json
import os
import pathlib
import subprocess
import sys

from chromium import skip_without_chromium

skip_without_chromium()

DOUGHNUT = "sheets A\nglue A.left A.right\nglue A.top A.bottom\nant A at 1/7 1/11 slope"

PLAY = """(async () => {
  if (document.readyState != "complete") await new Promise(loaded => onload = loaded);
  document.documentElement.setCurrentTime(45);
  for (let frame = 0; frame < 30; frame++) await new Promise(requestAnimationFrame);
})()"""

# Chromium reads commands from descriptor 3, and answers on 4. Each message ends with a zero byte.
browser = subprocess.Popen(
    "exec timeout 240 chromium --headless --no-sandbox --disable-gpu --window-size=1280,900"
    " --user-data-dir=profile --remote-debugging-pipe 3<&0 4>&1 >/dev/null 2>&1",
    shell=True, stdin=subprocess.PIPE, stdout=subprocess.PIPE,
)


def receive():
    message = bytearray()
    while (byte := browser.stdout.read(1)) != b"\0":
        assert byte, "the browser has stopped"
        message += byte
    return json.loads(message)


def send(session, method, **params):
    browser.stdin.write(json.dumps({"id": 1, "method": method, "params": params, **session}).encode())
    browser.stdin.write(b"\0")
    browser.stdin.flush()


def call(session, method, **params):
    send(session, method, **params)
    while "id" not in (answer := receive()):
        pass
    assert "result" in answer and "exceptionDetails" not in answer["result"], answer
    return answer["result"]


def seconds_to_play(slope):
    picture = pathlib.Path(f"{slope.replace('/', '-')}.svg").absolute()
    command = [os.environ["PROGRAM"], "-", "-o", picture]
    subprocess.run(command, input=f"{DOUGHNUT} {slope}".encode(), check=True, capture_output=True)
    tab = call({}, "Target.createTarget", url="about:blank")
    session = call({}, "Target.attachToTarget", flatten=True, **tab)
    call(session, "Page.navigate", url=picture.as_uri())
    call(session, "Performance.enable", timeDomain="threadTicks")

    # The first round includes the loading, so it isn't counted.
    totals = []
    for _ in range(4):
        call(session, "Runtime.evaluate", expression=PLAY, awaitPromise=True)
        metrics = call(session, "Performance.getMetrics")["metrics"]
        totals += [metric["value"] for metric in metrics if metric["name"] == "TaskDuration"]
    call({}, "Target.closeTarget", **tab)
    return min(after - before for before, after in zip(totals, totals[1:]))


try:
    times = seconds_to_play("200/299") / seconds_to_play("20/31")
finally:
    send({}, "Browser.close")
    browser.wait()

print(f"a frame of 499 crossings takes {times:.1f} times the work of one of 51")
sys.exit(times > 6)
