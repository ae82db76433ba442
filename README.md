# Monthly Station Weather Summary

Condenses an observer's irregular weather readings into a month's climate summary.
