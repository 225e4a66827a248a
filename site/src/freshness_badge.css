.freshness { display: inline-block }
.freshness::first-letter { text-transform: uppercase }
