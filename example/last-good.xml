<testsuites>
  <testsuite name="shop.Cart">
    <testcase name="adds"/>
    <testcase name="loads"/>
    <testcase name="saves"/>
    <testcase name="totals"/>
  </testsuite>
  <testsuite name="shop.Orders">
    <testcase name="refunds"/>
  </testsuite>
</testsuites>
