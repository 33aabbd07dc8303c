# Student Statistics Release Review

An HTTP service that reviews tables of student counts before a university releases them.

    stet build    # writes the server to tmp/main
