# costly
Searches for fragments that, when repeated or nested, make a parser or a matcher do disproportionate work.
