.empty { padding-block: 1.25rem }
.title { max-width: 11rem; overflow: hidden; text-overflow: ellipsis; white-space: nowrap }
