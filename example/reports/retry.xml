<testsuites name="retry">
  <testsuite name="shop">
    <testsuite name="Cart">
      <testcase name="totals" time="0.40"/>
    </testsuite>
  </testsuite>
</testsuites>
