// Fills a news front page from scored articles, and explains what was left off.
