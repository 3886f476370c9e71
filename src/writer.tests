expect quoted("<a & \"b\">\r\n\t\x1b") == `"&lt;a &amp; &quot;b&quot;&gt;&#13;&#10;&#9;�"`
