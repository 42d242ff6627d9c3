# What the scripts that use Chromium share. This isn't a test, so it doesn't begin with #!.
import os
import pathlib
import shutil
import subprocess
import sys


def skip_without_chromium():
    if not shutil.which("chromium"):
        pathlib.Path(os.environ["SKIP_FILE"]).write_text("there's no chromium")
        sys.exit(0)


# Shows an SVG beside a script, which passes by leaving "0 problems." as the page's text.
def check_in_page(svg_file, script, failure, *options):
    svg = pathlib.Path(svg_file).read_text("utf-8")
    page = pathlib.Path("page.html").absolute()
    page.write_text(f"<meta charset=utf-8><body>{svg}<script>{script}</script>", "utf-8")
    browser = ["chromium", "--headless", "--no-sandbox", "--user-data-dir=profile", "--dump-dom"]
    shown = subprocess.run([*browser, *options, page.as_uri()], capture_output=True, timeout=120).stdout
    if b"<body>0 problems." not in shown:
        sys.exit(f"{failure}\n{shown[:1000]}")
