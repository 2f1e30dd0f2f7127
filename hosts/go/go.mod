module newsdesk

go 1.22
