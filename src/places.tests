import ./reports { listings }

test "a test's class is its classname, or else its innermost named suite" {
  expect listings("""
    <testsuites><testsuite name="shard"><testsuite name="Cart"><testsuite>
      <testcase classname="Other" name="a"/>
      <testcase classname="Cart" name="b"/>
      <testcase name="c"/>
      <testcase classname="test" name="d"/>
    </testsuite></testsuite></testsuite><testcase name="e"/></testsuites>
    """)
    == ["shard/Cart|Other|a", "shard|Cart|b", "shard|Cart|c", "|shard > Cart|d", "||e"]
}

test "a hostname or a <testsuites> is around a Node test's class, and no part of it" {
  expect listings("""
    <testsuites name="all"><testcase classname="test" name="a"/>
      <testsuite name="Cart" hostname="w1"><testsuites name="inner"><testsuite name="test">
        <testcase classname="test" name="b"/>
      </testsuite></testsuites></testsuite>
    </testsuites>
    """)
    == ["all||a", "w1/all/inner|Cart > test|b"]
}
