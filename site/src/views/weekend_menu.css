.empty { padding-block: 1.25rem }
.title { max-width: 11rem; overflow: hidden; text-overflow: ellipsis; white-space: nowrap }
.file-name { max-width: 15rem; overflow-wrap: anywhere; text-align: start; white-space: normal }
