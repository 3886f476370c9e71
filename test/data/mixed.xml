<?xml version="1.0" encoding="UTF-8"?>
<testsuites verdict="failed" tests="6" failures="1" errors="1" skipped="1" flakes="1" time="1.750">
  <testsuite name="Api" tests="1" failures="0" errors="1" skipped="0" flakes="0" time="0.000">
    <testcase classname="Api" name="starts" time="0.000" listed-in="shard">
      <error></error>
    </testcase>
  </testsuite>
  <testsuite name="Cart" tests="3" failures="1" errors="0" skipped="1" flakes="1" time="1.750">
    <testcase classname="Cart" name="adds" time="0.750" listed-in="shard">
      <flakyError message="slow"><stackTrace></stackTrace></flakyError>
    </testcase>
    <testcase classname="Cart" name="saves" time="0.000" listed-in="shard">
      <skipped message="later"/>
    </testcase>
    <testcase classname="Cart" name="totals" time="1.000" listed-in="shard">
      <failure type="Assert" message="1 &lt; &quot;2&quot;&#10;">at 7</failure>
      <rerunFailure message="again"><stackTrace></stackTrace></rerunFailure>
      <system-out>log</system-out>
    </testcase>
  </testsuite>
  <testsuite name="linux" tests="1" failures="0" errors="0" skipped="0" flakes="0" time="0.000">
    <testsuite name="Login" tests="1" failures="0" errors="0" skipped="0" flakes="0" time="0.000">
      <testcase classname="Login" name="works" time="0.000" listed-in="all/linux"/>
    </testsuite>
  </testsuite>
  <testsuite name="mac" tests="1" failures="0" errors="0" skipped="0" flakes="0" time="0.000">
    <testsuite name="Login" tests="1" failures="0" errors="0" skipped="0" flakes="0" time="0.000">
      <testcase classname="Login" name="works" time="0.000" listed-in="all/mac"/>
    </testsuite>
  </testsuite>
</testsuites>
