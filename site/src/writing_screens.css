.alert { max-width: none; margin-bottom: 1.25rem }
select { width: auto; max-width: 100% }
