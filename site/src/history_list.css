.list .reasoning { white-space: pre-line }
