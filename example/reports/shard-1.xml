<testsuite name="shard-1" tests="4" failures="1" errors="2">
  <testcase classname="shop.Cart" name="adds" time="0.02"/>
  <testcase classname="shop.Cart" name="loads" time="0.31">
    <error message="can't open /tmp/run-81/cart.db after 3 tries"/>
  </testcase>
  <testcase classname="shop.Cart" name="saves" time="0.52">
    <error message="can't open /tmp/run-94/saved.db after 5 tries"/>
  </testcase>
  <testcase classname="shop.Cart" name="totals" time="5.01">
    <failure message="timed out after 5003ms"/>
  </testcase>
</testsuite>
