#!/usr/bin/env python3
# Merges a large run with the built program, $PROGRAM, and checks the result with another XML
# parser. An argument sets the number of tests.
import json
import os
import subprocess
import sys
import xml.etree.ElementTree as ElementTree

TEST_COUNT = int(sys.argv[1]) if len(sys.argv) > 1 else 100_000
SHARD_COUNT = 100


def case(number, has_failed):
    failure = f'<failure message="no /tmp/{number}/db after {number}ms">at line 7</failure>'
    return (
        f'<testcase classname="shop.Class{number // 20}" name="test{number}" time="0.0125">'
        f'{failure if has_failed else ""}</testcase>\n'
    )


def write(path, suite, body):
    with open(path, "w") as file:
        file.write(f'<testsuites><testsuite name="{suite}">{body}</testsuite></testsuites>')


def nested(depth):
    return '<testsuite name="a">' * depth + case(1, False) + "</testsuite>" * depth


def merge(expected_code, *arguments, timeout=None):
    command = [os.environ["PROGRAM"], *arguments]
    done = subprocess.run(command, capture_output=True, text=True, timeout=timeout)
    assert done.returncode == expected_code, (done.returncode, done.stdout[-500:], done.stderr)
    return done.stdout.splitlines()


def check_merged(path):
    root = ElementTree.parse(path).getroot()
    names = [each.get("name") for each in root.iter("testcase")]
    assert sorted(names) == sorted(f"test{number}" for number in range(TEST_COUNT))
    for suite in [root, *root.iter("testsuite")]:
        cases = list(suite.iter("testcase"))
        assert int(suite.get("tests")) == len(cases)
        tags = {"failures": "failure", "errors": "error", "skipped": "skipped", "flakes": "flakyFailure"}
        for total, tag in tags.items():
            assert int(suite.get(total)) == sum(each.find(tag) is not None for each in cases)
        assert milliseconds(suite) == sum(milliseconds(each) for each in cases)


def milliseconds(element):
    return int(element.get("time").replace(".", ""))


os.mkdir("shards")
for shard in range(SHARD_COUNT):
    numbers = range(shard, TEST_COUNT, SHARD_COUNT)
    write(f"shards/{shard}.xml", f"shard-{shard}", "".join(case(n, n % 10 == 0) for n in numbers))
retried = range(0, TEST_COUNT, 10)
write("retry.xml", "retry", "".join(case(number, False) for number in retried))

summary = merge(0, "shards", "retry.xml", "-o", "good.xml")
assert summary[1] == f"  no <path> after <n>ms ({len(retried)})", summary[1]
check_merged("good.xml")

# One worker's report is lost, and so is the retry.
os.remove("shards/7.xml")
summary = merge(1, "shards", "--baseline", "good.xml", "-o", "bad.xml")
lost = len(range(7, TEST_COUNT, SHARD_COUNT))
assert summary[-1].endswith(f"{len(retried)} failed, {lost} never ran"), summary[-1]
check_merged("bad.xml")

# Every class's setup fails. The plan shares the classes evenly, and following it clears them all.
classes = range(-(-TEST_COUNT // 20))
setup = '<testcase classname="shop.Class{}" name="classMethod"><error/></testcase>'
write("setups.xml", "all", "".join(map(setup.format, classes)))
planning = ["--baseline", "good.xml", "-o", "planned.xml", "--retry", "plan.json", "--workers", "1000"]
merge(1, "setups.xml", "lost.xml", *planning)
with open("plan.json") as file:
    plan = json.load(file)
assert (plan["verdict"], plan["stuck"], plan["discard"]) == ("failed", [], ["lost.xml"])
assert len(plan["retry"]) == len(classes) and all(each["name"] is None for each in plan["retry"])
shares = {}
for each in plan["retry"]:
    first = int(each["class"].removeprefix("shop.Class")) * 20
    shares.setdefault(each["worker"], []).extend(range(first, min(first + 20, TEST_COUNT)))
assert max(map(len, shares.values())) - min(map(len, shares.values())) <= 20
os.mkdir("workers")
for worker, numbers in shares.items():
    write(f"workers/{worker}.xml", "retry", "".join(case(number, False) for number in numbers))
assert merge(0, "setups.xml", "workers", *planning)[-2:] == [
    "Since the last good run: 0 new tests",
    f"PASSED: {TEST_COUNT + len(classes)} tests, {TEST_COUNT} passed, {len(classes)} flaky",
]

# Every test gains a namesake in a second browser.
cases = "".join(case(number, False) for number in range(TEST_COUNT // 2))
write("chromium.xml", "chromium", cases)
write("both.xml", "", "".join(f'<testsuite name="{name}">{cases}</testsuite>' for name in ["chromium", "firefox"]))
merge(0, "chromium.xml", "-o", "one.xml")
assert merge(0, "both.xml", "--baseline", "one.xml", "-o", "two.xml")[0].endswith(f": {TEST_COUNT // 2} new tests")

# Many reports are cut, and every other one is kept for its failure. The names are in surrogates.
os.mkdir("cut")
for number in range(2_000):
    failure = "<failure><![CDATA[&#xD800;]]></failure>" * (number % 2)
    with open(f"cut/{number:04}.xml", "w") as file:
        file.write(f'<testsuite><testcase name="&#{55357 + number // 1000};&#{56320 + number % 1000};">{failure}</testcase>')
summary = merge(1, "cut", "--baseline", "retry.xml", "-o", "planned.xml", "--retry", "plan.json")
assert "1000 passed, 1000 failed" in summary[-1], summary[-1]
with open("plan.json") as file:
    assert json.load(file)["discard"] == [f"cut/{number:04}.xml" for number in range(0, 2_000, 2)]

# Many reports are lost, and each is named twice. Merging the result again changes nothing.
missing = [f"lost-{number}.xml" for number in range(5_000)]
summary = merge(3, "good.xml", *missing, *missing, "-o", "cut.xml")
assert summary[-1].endswith(f"{len(retried)} flaky, 5000 damaged reports"), summary[-1]
assert merge(3, "cut.xml", "-o", "again.xml")[-1] == summary[-1]

# Many other files are ignored, and so is a large one, unless a test comes at its very end.
os.mkdir("build")
lines = '<line number="1" hits="0"/>' * TEST_COUNT
others = {f"{number}.xml": "" for number in range(5_000)}
for name, body in {**others, "large.xml": lines, "late.xml": lines + case(1, True)}.items():
    with open(f"build/{name}", "w") as file:
        file.write(f"<coverage>{body}</coverage>")
assert merge(3, "retry.xml", "build", "build", "-o", "again.xml")[:4] == [
    "Damaged reports (1):",
    "  build/late.xml: its root is <coverage>, not a test suite",
    "",
    "Ignored files (5001):",
]

# A Node run, whose tests differ only in their outermost suite. Every tenth has a failing namesake,
# and every tenth is to-do.
def node_group(number):
    children = {0: ["", "<failure/>"], 1: ['<skipped type="todo"/><failure/>']}.get(number % 10, [""])
    cases = "".join(f'<testcase classname="test" name="works">{each}</testcase>' for each in children)
    return f'<testsuite name="Group{number}"><testsuite name="inner">{cases}</testsuite></testsuite>'


os.mkdir("node")
for shard in range(SHARD_COUNT):
    write(f"node/{shard}.xml", "", "".join(map(node_group, range(shard, TEST_COUNT, SHARD_COUNT))))
merge(1, "node", "-o", "node.xml")
todos = len(range(1, TEST_COUNT, 10))
passes = TEST_COUNT - len(retried) - todos
assert merge(1, "node", "--baseline", "node.xml", "-o", "again.xml")[-2:] == [
    "Since the last good run: 0 new tests",
    f"FAILED: {TEST_COUNT} tests, {passes} passed, {len(retried)} failed, {todos} skipped",
]

# Odd shapes: deep nesting, one test that's tried very often, and a huge message.
write("deep.xml", "deep", nested(9_000))
write("often.xml", "often", case(2, True) * TEST_COUNT + case(2, False))
message = "a1-/" * TEST_COUNT + " " + "f" * TEST_COUNT + " " + "1-" * TEST_COUNT
write("huge.xml", "huge", f'<testcase name="t"><flakyFailure message="{message}"/></testcase>')
summary = merge(0, "deep.xml", "often.xml", "huge.xml", "-o", "odd.xml")
assert summary[-1] == "PASSED: 3 tests, 1 passed, 2 flaky", summary[-1]

# One test with very many of each element. It takes seconds, unless the work grows faster than that.
tags = "failure error rerunFailure rerunError flakyFailure flakyError skipped system-out system-err"
elements = "".join(f"<{tag}>some text</{tag}>" for tag in tags.split())
write("wide.xml", "wide", f'<testcase name="t">{elements * 30_000}</testcase>')
assert merge(1, "wide.xml", "-o", "odd.xml", timeout=60)[-1] == "FAILED: 1 test, 1 failed"
assert os.path.getsize("odd.xml") < 3 * os.path.getsize("wide.xml")

# Go's encoding/xml stops at 10,000 levels.
write("deeper.xml", "deep", nested(TEST_COUNT + 10_000))
assert merge(3, "deeper.xml", "-o", "odd.xml")[1] == "  deeper.xml: exceeded max depth"
