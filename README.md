# Contest Input Format Checker

An HTTP service that checks a contest's test files against each problem's input format.
