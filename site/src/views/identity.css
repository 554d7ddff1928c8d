.remark { font-size: 1.1rem }

/* A line breaks between the forms, if it can. */
.remark span { display: inline-block }
