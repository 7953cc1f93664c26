# Shared lighting patch sheet

An HTTP service in which a venue's staff and its visiting electricians share one patch sheet.
