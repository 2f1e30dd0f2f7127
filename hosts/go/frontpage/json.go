package frontpage

import (
	"bytes"
	"encoding/json"
	"errors"
	"fmt"
	"strconv"
	"strings"
	"unicode/utf8"
)

// MarshalJSON writes the Limit as {"AtMost":1,"Except":{"wam":2}}, without any part that it lacks.
// It fails for a name that isn't UTF-8, which JSON would turn into another name.
func (l Limit) MarshalJSON() ([]byte, error) {
	var fields, exceptions []string
	if l.usual != nil {
		fields = append(fields, fmt.Sprintf(`"AtMost":%d`, *l.usual))
	}

	// Oldest first, so that the Limit that's read back is equal to this one.
	latest := l.latest()
	for i := len(latest) - 1; i >= 0; i-- {
		if !utf8.ValidString(latest[i].name) {
			return nil, fmt.Errorf("frontpage: %q isn't valid UTF-8", latest[i].name)
		}
		name, err := json.Marshal(latest[i].name)
		if err != nil {
			return nil, err
		}
		exceptions = append(exceptions, fmt.Sprintf("%s:%d", name, latest[i].slots))
	}
	if exceptions != nil {
		fields = append(fields, `"Except":{`+strings.Join(exceptions, ",")+"}")
	}
	return []byte("{" + strings.Join(fields, ",") + "}"), nil
}

// UnmarshalJSON replaces the Limit with one in the form that MarshalJSON writes. Both null and {} are
// no limit. Anything that isn't in the form is an error, and leaves the Limit as it was.
func (l *Limit) UnmarshalJSON(data []byte) error {
	limit, err := readLimit(data)
	if err != nil {
		return fmt.Errorf("frontpage: invalid limit: %w", err)
	}
	*l = limit
	return nil
}

// readLimit goes token by token. Decoding into a struct would read an exception of null as zero, and
// keep only the last of two fields with one name.
func readLimit(data []byte) (limit Limit, err error) {
	if !utf8.Valid(data) || !json.Valid(data) {
		return limit, errors.New("it isn't valid JSON in UTF-8")
	}
	if string(bytes.TrimSpace(data)) == "null" {
		return limit, nil
	}

	in := json.NewDecoder(bytes.NewReader(data))
	in.UseNumber()
	err = readObject(in, func(field string) error {
		switch field {
		case "AtMost":
			slots, err := readSlots(in)
			limit.usual = &slots
			return err
		case "Except":
			return readObject(in, func(name string) error {
				slots, err := readSlots(in)
				limit = limit.Except(name, slots)
				return err
			})
		}
		return errors.New(`expected "AtMost" or "Except"`)
	})
	return limit, err
}

// readObject calls readValue for each name in the object that comes next.
func readObject(in *json.Decoder, readValue func(name string) error) error {
	if token, err := in.Token(); err != nil || token != json.Delim('{') {
		return errors.New("expected an object")
	}
	seen := map[string]bool{}
	for in.More() {
		token, err := in.Token()
		if err != nil {
			return err
		}
		name := token.(string)
		if seen[name] {
			return fmt.Errorf("%q is given twice", name)
		}
		seen[name] = true
		if err := readValue(name); err != nil {
			return fmt.Errorf("%q: %w", name, err)
		}
	}
	_, err := in.Token()
	return err
}

func readSlots(in *json.Decoder) (int, error) {
	token, err := in.Token()
	if err != nil {
		return 0, err
	}
	number, _ := token.(json.Number)
	slots, err := strconv.Atoi(string(number))
	if err != nil {
		return 0, errors.New("expected a whole number that fits in an int")
	}
	return slots, nil
}
