# Connected App Permissions

An HTTP service that tracks what outside apps may do with each employee's company calendars and files.
